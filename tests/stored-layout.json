{
  "tree": {"attributes": [{"name": "price", "kind": "uint16"}, {"name": "plate", "kind": {"text": 3}}], "groups": [{"name": "licensed", "attributes": ["plate"]}, {"name": "a", "attributes": []}, {"name": "b", "attributes": []}, {"name": "c", "attributes": []}, {"name": "d", "attributes": []}, {"name": "e", "attributes": []}, {"name": "f", "attributes": []}, {"name": "g", "attributes": []}], "categories": [{"name": "cars", "attributes": ["price"], "groups": ["licensed", "a", "b", "c", "d", "e", "f", "g"]}]},
  "record_size": 10,
  "sizing": "flexible",
  "attributes": [{"name": "price", "kind": "uint16"}, {"name": "plate", "kind": {"text": 3}}],
  "offsets": [3, 5],
  "flags": [[{"attribute": 0}, {"group": "a"}, {"group": "b"}, {"group": "c"}, {"group": "d"}, {"group": "e"}, {"group": "f"}, {"attribute": 1}, {"group": "g"}, {"group": "licensed"}]],
  "tags": [258],
  "last_tag": 258
}
