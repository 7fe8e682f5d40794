{"checksum":2996723341,"history":{"oldest_version":1,"oldest":{"tree":{"attributes":[{"name":"price","kind":"uint16"},{"name":"doors","kind":"uint8"}],"groups":[],"categories":[{"name":"cars","attributes":["price","doors"],"groups":[]},{"name":"vans","attributes":["price"],"groups":[]},{"name":"homes","attributes":["price"],"groups":[]}]},"record_size":8,"sizing":{"fixed":8},"attributes":[{"name":"price","kind":"uint16"},{"name":"doors","kind":"uint8"}],"offsets":[3,5],"flags":[[{"attribute":0},{"attribute":1}],[{"attribute":0}],[{"attribute":0}]],"tags":[1,2,3],"last_tag":3},"changes":[{"merges":{"vans":"cars"},"layout":{"tree":{"attributes":[{"name":"price","kind":"uint16"},{"name":"doors","kind":"uint8"}],"groups":[],"categories":[{"name":"cars","attributes":["price"],"groups":[]},{"name":"homes","attributes":["price"],"groups":[]}]},"record_size":8,"sizing":{"fixed":8},"attributes":[{"name":"price","kind":"uint16"},{"name":"doors","kind":"uint8"}],"offsets":[3,3],"flags":[[{"attribute":0}],[{"attribute":0}]],"tags":[4,3],"last_tag":4}}]}}
