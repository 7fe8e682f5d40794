{"checksum":3990959617,"history":{"oldest_version":1,"oldest":{"tree":{"attributes":[{"name":"doors","kind":"uint8"},{"name":"dors","kind":"uint8"}],"groups":[],"categories":[{"name":"cars","attributes":["doors","dors"],"groups":[]}]},"record_size":6,"sizing":{"fixed":6},"attributes":[{"name":"doors","kind":"uint8"},{"name":"dors","kind":"uint8"}],"offsets":[3,4],"flags":[[{"attribute":0},{"attribute":1}]],"tags":[1],"last_tag":1},"changes":[{"merges":{},"layout":{"tree":{"attributes":[{"name":"dors","kind":"uint8"}],"groups":[],"categories":[{"name":"cars","attributes":["dors"],"groups":[]}]},"record_size":6,"sizing":{"fixed":6},"attributes":[{"name":"doors","kind":"uint8"},{"name":"dors","kind":"uint8"}],"offsets":[3,4],"flags":[[{"attribute":1}]],"tags":[2],"last_tag":2}},{"merges":{},"renames":{"dors":"doors"},"layout":{"tree":{"attributes":[{"name":"doors","kind":"uint8"}],"groups":[],"categories":[{"name":"cars","attributes":["doors"],"groups":[]}]},"record_size":6,"sizing":{"fixed":6},"attributes":[{"name":"doors","kind":"uint8","is_superseded":true},{"name":"doors","kind":"uint8"}],"offsets":[3,4],"flags":[[{"attribute":1}]],"tags":[2],"last_tag":2}}]}}
