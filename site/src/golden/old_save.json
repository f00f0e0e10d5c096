{"works":[["pebble",{"number":2,"diamonds":[
  {"column":1,"row":0,"shade":"light"},
  {"column":2,"row":0,"shade":"light"},
  {"column":3,"row":0,"shade":"dark"},
  {"column":4,"row":0,"shade":"middle"},
  {"column":1,"row":1,"shade":"dark"},
  {"column":2,"row":1,"shade":"middle"},
  {"column":3,"row":1,"shade":"middle"},
  {"column":4,"row":1,"shade":"light"},
  {"column":5,"row":1,"shade":"dark"},
  {"column":1,"row":2,"shade":"dark"},
  {"column":3,"row":2,"shade":"dark"},
  {"column":4,"row":2,"shade":"middle"},
  {"column":6,"row":2,"shade":"dark"},
  {"column":2,"row":3,"shade":"dark"},
  {"column":3,"row":3,"shade":"middle"},
  {"column":4,"row":3,"shade":"light"},
  {"column":5,"row":3,"shade":"light"},
  {"column":6,"row":3,"shade":"dark"},
  {"column":3,"row":4,"shade":"light"},
  {"column":4,"row":4,"shade":"light"},
  {"column":5,"row":4,"shade":"light"},
  {"column":6,"row":4,"shade":"dark"},
  {"column":4,"row":5,"shade":"middle"},
  {"column":5,"row":5,"shade":"middle"}
],"marks":[
  {"column":6,"row":5,"shade":"middle"}
],"is_won":false}],["owl",{"number":7,"diamonds":[],"marks":[],"is_won":true}]],"last_mask":"pebble"}
