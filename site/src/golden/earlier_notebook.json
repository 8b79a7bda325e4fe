{"entries":[[1,{"trial":{"plan":{"title":"Lazy fonts","threshold":2.00,"runs":40,"confidence":"ninety_five","unit":"milliseconds"},"started_at":"2027-03-01T09:00:00.000252Z","seed":3330359800,"pairs":[
  {"order":"new_first","outcome":{"counted":{"old_time":1200,"new_time":1200}},"recorded_at":"2027-03-01T09:00:00.000252Z"},
  {"order":"old_first","outcome":{"counted":{"old_time":1200,"new_time":1200}},"recorded_at":"2027-03-01T09:00:00.000252Z"},
  {"order":"new_first","outcome":{"counted":{"old_time":1200,"new_time":1200}},"recorded_at":"2027-03-01T09:00:00.000252Z"},
  {"order":"old_first","outcome":{"counted":{"old_time":1200,"new_time":1200}},"recorded_at":"2027-03-01T09:00:00.000252Z"}],"answers":[]},"earlier":[]}],
[2,{"trial":{"plan":{"title":"Lazy fonts","threshold":2.00,"runs":40,"confidence":"ninety_five","unit":"milliseconds"},"started_at":"2027-03-01T09:00:00.000252Z","seed":1294871550,"pairs":[
  {"order":"old_first","outcome":{"counted":{"old_time":1000,"new_time":1003}},"recorded_at":"2027-03-01T09:00:00.000252Z"},
  {"order":"new_first","outcome":{"counted":{"old_time":1004,"new_time":1001}},"recorded_at":"2027-03-01T09:00:00.000252Z"},
  {"order":"new_first","outcome":{"counted":{"old_time":998,"new_time":1002}},"recorded_at":"2027-03-01T09:00:00.000252Z"},
  {"order":"old_first","outcome":{"counted":{"old_time":1001,"new_time":1001}},"recorded_at":"2027-03-01T09:00:00.000252Z"}],"answers":[]},"earlier":[]}],
[3,{"trial":{"plan":{"title":"Lazy fonts","threshold":2.00,"runs":40,"confidence":"ninety_five","unit":"milliseconds"},"started_at":"2027-03-01T09:00:00.000252Z","seed":3087229928,"pairs":[
  {"order":"old_first","outcome":{"counted":{"old_time":1200,"new_time":1300}},"recorded_at":"2027-03-01T09:00:00.000252Z"},
  {"order":"new_first","outcome":{"counted":{"old_time":1200,"new_time":1300}},"recorded_at":"2027-03-01T09:00:00.000252Z"},
  {"order":"old_first","outcome":{"counted":{"old_time":1200,"new_time":1300}},"recorded_at":"2027-03-01T09:00:00.000252Z"}],"answers":[]},"earlier":[]}]],"next_id":4}
