{"entries":[[1,{"trial":{"plan":{"title":"Real after an exclusion","threshold":2.00,"runs":40,"confidence":"ninety_five","unit":"milliseconds"},"started_at":"2027-03-01T09:00:00.000252Z","seed":3964264504,"pairs":[
  {"order":"old_first","outcome":{"excluded":[{"old_time":1200,"new_time":900},"I ran the wrong build",6]},"recorded_at":"2027-03-01T09:00:00.000252Z"},
  {"order":"new_first","outcome":{"counted":{"old_time":1000,"new_time":1100}},"recorded_at":"2027-03-01T09:00:00.000252Z"},
  {"order":"old_first","outcome":{"counted":{"old_time":1020,"new_time":1090}},"recorded_at":"2027-03-01T09:00:00.000252Z"},
  {"order":"new_first","outcome":{"counted":{"old_time":990,"new_time":1105}},"recorded_at":"2027-03-01T09:00:00.000252Z"},
  {"order":"new_first","outcome":{"counted":{"old_time":1010,"new_time":1085}},"recorded_at":"2027-03-01T09:00:00.000252Z"},
  {"order":"old_first","outcome":{"counted":{"old_time":1005,"new_time":1120}},"recorded_at":"2027-03-01T09:00:00.000252Z"}],"answers":[],"rule":"in_seconds"},"earlier":[]}],
[2,{"trial":{"plan":{"title":"Failed runs","threshold":2.00,"runs":40,"confidence":"ninety","unit":"milliseconds"},"started_at":"2027-03-01T09:00:00.000252Z","seed":305963245,"pairs":[
  {"order":"old_first","outcome":{"failed":[null,null,"The browser crashed"]},"recorded_at":"2027-03-01T09:00:00.000252Z"},
  {"order":"new_first","outcome":{"counted":{"old_time":1000,"new_time":1003}},"recorded_at":"2027-03-01T09:00:00.000252Z"},
  {"order":"old_first","outcome":{"counted":{"old_time":1004,"new_time":1001}},"recorded_at":"2027-03-01T09:00:00.000252Z"},
  {"order":"old_first","outcome":{"failed":[990,null,"The network dropped"]},"recorded_at":"2027-03-01T09:00:00.000252Z"},
  {"order":"new_first","outcome":{"failed":[1000,1400,"I was interrupted"]},"recorded_at":"2027-03-01T09:00:00.000252Z"},
  {"order":"old_first","outcome":{"counted":{"old_time":998,"new_time":1002}},"recorded_at":"2027-03-01T09:00:00.000252Z"},
  {"order":"new_first","outcome":{"counted":{"old_time":1001,"new_time":1001}},"recorded_at":"2027-03-01T09:00:00.000252Z"}],"answers":[],"rule":"in_seconds"},"earlier":[]}],
[3,{"trial":{"plan":{"title":"Warm-up confirmed","threshold":2.00,"runs":40,"confidence":"ninety_five","unit":"milliseconds"},"started_at":"2027-03-01T09:00:00.000252Z","seed":1814203894,"pairs":[
  {"order":"old_first","outcome":{"excluded":[{"old_time":1400,"new_time":1380},"The machine was warming up",4]},"recorded_at":"2027-03-01T09:00:00.000252Z"},
  {"order":"new_first","outcome":{"counted":{"old_time":1000,"new_time":1100}},"recorded_at":"2027-03-01T09:00:00.000252Z"},
  {"order":"old_first","outcome":{"counted":{"old_time":1020,"new_time":1090}},"recorded_at":"2027-03-01T09:00:00.000252Z"},
  {"order":"new_first","outcome":{"counted":{"old_time":990,"new_time":1105}},"recorded_at":"2027-03-01T09:00:00.000252Z"},
  {"order":"old_first","outcome":{"counted":{"old_time":1010,"new_time":1085}},"recorded_at":"2027-03-01T09:00:00.000252Z"},
  {"order":"old_first","outcome":{"counted":{"old_time":1005,"new_time":1120}},"recorded_at":"2027-03-01T09:00:00.000252Z"}],
  "answers":[{"drift":{"cause":"warm_up","from":0,"until":1,"percent":32.414056326219445},"is_excluded":true,"after_pair":4}],"rule":"in_seconds"},"earlier":[]}],
[4,{"trial":{"plan":{"title":"Warm-up denied","threshold":2.00,"runs":40,"confidence":"ninety_five","unit":"milliseconds"},"started_at":"2027-03-01T09:00:00.000252Z","seed":547076718,"pairs":[
  {"order":"new_first","outcome":{"counted":{"old_time":1300,"new_time":1431}},"recorded_at":"2027-03-01T09:00:00.000252Z"},
  {"order":"old_first","outcome":{"counted":{"old_time":1000,"new_time":1101}},"recorded_at":"2027-03-01T09:00:00.000252Z"},
  {"order":"old_first","outcome":{"counted":{"old_time":1010,"new_time":1110}},"recorded_at":"2027-03-01T09:00:00.000252Z"},
  {"order":"new_first","outcome":{"counted":{"old_time":995,"new_time":1096}},"recorded_at":"2027-03-01T09:00:00.000252Z"}],
  "answers":[{"drift":{"cause":"warm_up","from":0,"until":1,"percent":29.80176820851535},"is_excluded":false,"after_pair":4}],"rule":"in_seconds"},"earlier":[]}],
[5,{"trial":{"plan":{"title":"Heat denied, and then confirmed","threshold":2.00,"runs":19,"confidence":"ninety_nine","unit":"milliseconds"},"started_at":"2027-03-01T09:00:00.000252Z","seed":2570282072,"pairs":[
  {"order":"new_first","outcome":{"counted":{"old_time":1000,"new_time":1050}},"recorded_at":"2027-03-01T09:00:00.000252Z"},
  {"order":"old_first","outcome":{"counted":{"old_time":1040,"new_time":980}},"recorded_at":"2027-03-01T09:00:00.000252Z"},
  {"order":"old_first","outcome":{"counted":{"old_time":970,"new_time":1010}},"recorded_at":"2027-03-01T09:00:00.000252Z"},
  {"order":"new_first","outcome":{"counted":{"old_time":1200,"new_time":1220}},"recorded_at":"2027-03-01T09:00:00.000252Z"},
  {"order":"new_first","outcome":{"counted":{"old_time":1225,"new_time":1195}},"recorded_at":"2027-03-01T09:00:00.000252Z"},
  {"order":"old_first","outcome":{"counted":{"old_time":1180,"new_time":1240}},"recorded_at":"2027-03-01T09:00:00.000252Z"},
  {"order":"old_first","outcome":{"excluded":[{"old_time":1500,"new_time":1560},"The machine was hot",8]},"recorded_at":"2027-03-01T09:00:00.000252Z"},
  {"order":"new_first","outcome":{"excluded":[{"old_time":1550,"new_time":1500},"The machine was hot",8]},"recorded_at":"2027-03-01T09:00:00.000252Z"},
  {"order":"new_first","outcome":{"counted":{"old_time":1210,"new_time":1205}},"recorded_at":"2027-03-01T09:00:00.000252Z"}],
  "answers":[{"drift":{"cause":"heat","from":3,"until":5,"percent":20.043218445604612},"is_excluded":false,"after_pair":5},{"drift":{"cause":"heat","from":6,"until":8,"percent":26.236489797118452},"is_excluded":true,"after_pair":8}],"rule":"in_seconds"},"earlier":[]}],
[6,{"trial":{"plan":{"title":"Stopped with a question open","threshold":2.00,"runs":40,"confidence":"ninety_five","unit":"milliseconds"},"started_at":"2027-03-01T09:00:00.000252Z","seed":3934564818,"pairs":[
  {"order":"old_first","outcome":{"counted":{"old_time":1350,"new_time":1270}},"recorded_at":"2027-03-01T09:00:00.000252Z"},
  {"order":"new_first","outcome":{"counted":{"old_time":1000,"new_time":1020}},"recorded_at":"2027-03-01T09:00:00.000252Z"},
  {"order":"new_first","outcome":{"counted":{"old_time":1010,"new_time":990}},"recorded_at":"2027-03-01T09:00:00.000252Z"},
  {"order":"old_first","outcome":{"counted":{"old_time":995,"new_time":1025}},"recorded_at":"2027-03-01T09:00:00.000252Z"}],"answers":[],"stop_reason":"I ran out of time","rule":"in_seconds"},"earlier":[]}],
[8,{"trial":{"plan":{"title":"A second attempt","threshold":12.00,"runs":20,"confidence":"ninety_five","unit":"milliseconds"},"started_at":"2027-03-01T09:00:00.000252Z","seed":77,"pairs":[
  {"order":"old_first","outcome":{"counted":{"old_time":1000,"new_time":1050}},"recorded_at":"2027-03-01T09:00:00.000252Z"},
  {"order":"new_first","outcome":{"counted":{"old_time":1040,"new_time":980}},"recorded_at":"2027-03-01T09:00:00.000252Z"}],"answers":[],"stop_reason":"A new trial took its place","rule":"in_seconds"},
  "earlier":[{"id":7,"plan":{"title":"A first attempt","threshold":2.00,"runs":40,"confidence":"ninety_five","unit":"milliseconds"},"pair_count":5,"verdict":"real"}]}],
[9,{"trial":{"plan":{"title":"A third attempt, out of balance","threshold":2.00,"runs":30,"confidence":"ninety_five","unit":"milliseconds"},"started_at":"2027-03-01T09:00:00.000252Z","seed":1,"pairs":[
  {"order":"new_first","outcome":{"excluded":[{"old_time":1100,"new_time":900},"Another program was busy",8]},"recorded_at":"2027-03-01T09:00:00.000252Z"},
  {"order":"old_first","outcome":{"counted":{"old_time":900,"new_time":1101}},"recorded_at":"2027-03-01T09:00:00.000252Z"},
  {"order":"old_first","outcome":{"counted":{"old_time":900,"new_time":1102}},"recorded_at":"2027-03-01T09:00:00.000252Z"},
  {"order":"new_first","outcome":{"excluded":[{"old_time":1100,"new_time":903},"Another program was busy",8]},"recorded_at":"2027-03-01T09:00:00.000252Z"},
  {"order":"old_first","outcome":{"counted":{"old_time":900,"new_time":1104}},"recorded_at":"2027-03-01T09:00:00.000252Z"},
  {"order":"new_first","outcome":{"excluded":[{"old_time":1100,"new_time":905},"Another program was busy",8]},"recorded_at":"2027-03-01T09:00:00.000252Z"},
  {"order":"new_first","outcome":{"excluded":[{"old_time":1100,"new_time":906},"Another program was busy",8]},"recorded_at":"2027-03-01T09:00:00.000252Z"},
  {"order":"old_first","outcome":{"counted":{"old_time":900,"new_time":1107}},"recorded_at":"2027-03-01T09:00:00.000252Z"}],"answers":[],"rule":"in_seconds"},
  "earlier":[{"id":7,"plan":{"title":"A first attempt","threshold":2.00,"runs":40,"confidence":"ninety_five","unit":"milliseconds"},"pair_count":5,"verdict":"real"},{"id":8,"plan":{"title":"A second attempt","threshold":12.00,"runs":20,"confidence":"ninety_five","unit":"milliseconds"},"pair_count":2,"verdict":"unresolved"}]}],
[10,{"trial":{"plan":{"title":"Practice: A hot laptop","threshold":2.00,"runs":60,"confidence":"ninety_five","unit":"milliseconds"},"started_at":"2027-03-01T09:00:00.000252Z","seed":3,"pairs":[
  {"order":"new_first","outcome":{"counted":{"old_time":1227.7,"new_time":1242.2}},"recorded_at":"2027-03-01T09:00:00.000252Z"},
  {"order":"old_first","outcome":{"counted":{"old_time":1279.9,"new_time":1226.8}},"recorded_at":"2027-03-01T09:00:00.000252Z"},
  {"order":"new_first","outcome":{"counted":{"old_time":1242.6,"new_time":1240}},"recorded_at":"2027-03-01T09:00:00.000252Z"},
  {"order":"old_first","outcome":{"counted":{"old_time":1231.5,"new_time":1230.5}},"recorded_at":"2027-03-01T09:00:00.000252Z"},
  {"order":"old_first","outcome":{"excluded":[{"old_time":1382.6,"new_time":1368.8},"The machine was hot",6]},"recorded_at":"2027-03-01T09:00:00.000252Z"},
  {"order":"new_first","outcome":{"excluded":[{"old_time":1394.2,"new_time":1372.6},"The machine was hot",6]},"recorded_at":"2027-03-01T09:00:00.000252Z"},
  {"order":"old_first","outcome":{"counted":{"old_time":1245.3,"new_time":1199.7}},"recorded_at":"2027-03-01T09:00:00.000252Z"},
  {"order":"new_first","outcome":{"counted":{"old_time":1261.8,"new_time":1267.5}},"recorded_at":"2027-03-01T09:00:00.000252Z"},
  {"order":"old_first","outcome":{"counted":{"old_time":1255.3,"new_time":1241.9}},"recorded_at":"2027-03-01T09:00:00.000252Z"},
  {"order":"new_first","outcome":{"counted":{"old_time":1247.5,"new_time":1237.4}},"recorded_at":"2027-03-01T09:00:00.000252Z"}],
  "answers":[{"drift":{"cause":"heat","from":4,"until":6,"percent":11.247067971625334},"is_excluded":true,"after_pair":6}],"rule":"in_seconds"},"earlier":[],"scenario":"hot_laptop"}],
[11,{"trial":{"plan":{"title":"On the cutoff at 1200 ms","threshold":13.00,"runs":40,"confidence":"ninety_five","unit":"milliseconds"},"started_at":"2027-03-01T09:00:00.000252Z","seed":1293049705,"pairs":[
  {"order":"old_first","outcome":{"counted":{"old_time":1200,"new_time":1300}},"recorded_at":"2027-03-01T09:00:00.000252Z"},
  {"order":"new_first","outcome":{"counted":{"old_time":1200,"new_time":1300}},"recorded_at":"2027-03-01T09:00:00.000252Z"},
  {"order":"old_first","outcome":{"counted":{"old_time":1300,"new_time":1300}},"recorded_at":"2027-03-01T09:00:00.000252Z"},
  {"order":"new_first","outcome":{"counted":{"old_time":1200,"new_time":1200}},"recorded_at":"2027-03-01T09:00:00.000252Z"},
  {"order":"new_first","outcome":{"counted":{"old_time":1200,"new_time":1200}},"recorded_at":"2027-03-01T09:00:00.000252Z"},
  {"order":"old_first","outcome":{"counted":{"old_time":1200,"new_time":1200}},"recorded_at":"2027-03-01T09:00:00.000252Z"}],"answers":[],"rule":"in_seconds"},"earlier":[]}],
[12,{"trial":{"plan":{"title":"On the cutoff at 1500 ms","threshold":10.00,"runs":40,"confidence":"ninety_five","unit":"milliseconds"},"started_at":"2027-03-01T09:00:00.000252Z","seed":485433796,"pairs":[
  {"order":"old_first","outcome":{"counted":{"old_time":1500,"new_time":1600}},"recorded_at":"2027-03-01T09:00:00.000252Z"},
  {"order":"new_first","outcome":{"counted":{"old_time":1500,"new_time":1600}},"recorded_at":"2027-03-01T09:00:00.000252Z"},
  {"order":"new_first","outcome":{"counted":{"old_time":1600,"new_time":1600}},"recorded_at":"2027-03-01T09:00:00.000252Z"},
  {"order":"old_first","outcome":{"counted":{"old_time":1500,"new_time":1500}},"recorded_at":"2027-03-01T09:00:00.000252Z"},
  {"order":"new_first","outcome":{"counted":{"old_time":1500,"new_time":1500}},"recorded_at":"2027-03-01T09:00:00.000252Z"},
  {"order":"old_first","outcome":{"counted":{"old_time":1500,"new_time":1500}},"recorded_at":"2027-03-01T09:00:00.000252Z"}],"answers":[],"rule":"in_seconds"},"earlier":[]}],
[13,{"trial":{"plan":{"title":"On the cutoff at 1.2 s","threshold":13.00,"runs":40,"confidence":"ninety_five","unit":"seconds"},"started_at":"2027-03-01T09:00:00.000252Z","seed":1923744797,"pairs":[
  {"order":"old_first","outcome":{"counted":{"old_time":1.2,"new_time":1.3}},"recorded_at":"2027-03-01T09:00:00.000252Z"},
  {"order":"new_first","outcome":{"counted":{"old_time":1.2,"new_time":1.3}},"recorded_at":"2027-03-01T09:00:00.000252Z"},
  {"order":"old_first","outcome":{"counted":{"old_time":1.3,"new_time":1.3}},"recorded_at":"2027-03-01T09:00:00.000252Z"},
  {"order":"new_first","outcome":{"counted":{"old_time":1.2,"new_time":1.2}},"recorded_at":"2027-03-01T09:00:00.000252Z"},
  {"order":"new_first","outcome":{"counted":{"old_time":1.2,"new_time":1.2}},"recorded_at":"2027-03-01T09:00:00.000252Z"},
  {"order":"old_first","outcome":{"counted":{"old_time":1.2,"new_time":1.2}},"recorded_at":"2027-03-01T09:00:00.000252Z"}],"answers":[],"rule":"in_seconds"},"earlier":[]}],
[14,{"trial":{"plan":{"title":"On the cutoff at 1.5 s","threshold":10.00,"runs":40,"confidence":"ninety_five","unit":"seconds"},"started_at":"2027-03-01T09:00:00.000252Z","seed":3099543201,"pairs":[
  {"order":"old_first","outcome":{"counted":{"old_time":1.5,"new_time":1.6}},"recorded_at":"2027-03-01T09:00:00.000252Z"},
  {"order":"new_first","outcome":{"counted":{"old_time":1.5,"new_time":1.6}},"recorded_at":"2027-03-01T09:00:00.000252Z"},
  {"order":"old_first","outcome":{"counted":{"old_time":1.6,"new_time":1.6}},"recorded_at":"2027-03-01T09:00:00.000252Z"},
  {"order":"new_first","outcome":{"counted":{"old_time":1.5,"new_time":1.5}},"recorded_at":"2027-03-01T09:00:00.000252Z"},
  {"order":"new_first","outcome":{"counted":{"old_time":1.5,"new_time":1.5}},"recorded_at":"2027-03-01T09:00:00.000252Z"},
  {"order":"old_first","outcome":{"counted":{"old_time":1.5,"new_time":1.5}},"recorded_at":"2027-03-01T09:00:00.000252Z"}],"answers":[],"rule":"in_seconds"},"earlier":[]}],
[15,{"trial":{"plan":{"title":"On the cutoff for heat","threshold":20.00,"runs":40,"confidence":"ninety_five","unit":"seconds"},"started_at":"2027-03-01T09:00:00.000252Z","seed":1140484013,"pairs":[
  {"order":"old_first","outcome":{"counted":{"old_time":1.2,"new_time":1.5}},"recorded_at":"2027-03-01T09:00:00.000252Z"},
  {"order":"new_first","outcome":{"counted":{"old_time":1.2,"new_time":1.5}},"recorded_at":"2027-03-01T09:00:00.000252Z"},
  {"order":"new_first","outcome":{"counted":{"old_time":1.2,"new_time":1.5}},"recorded_at":"2027-03-01T09:00:00.000252Z"},
  {"order":"old_first","outcome":{"counted":{"old_time":1.2,"new_time":1.5}},"recorded_at":"2027-03-01T09:00:00.000252Z"},
  {"order":"old_first","outcome":{"counted":{"old_time":1.2,"new_time":1.5}},"recorded_at":"2027-03-01T09:00:00.000252Z"},
  {"order":"new_first","outcome":{"counted":{"old_time":1.2,"new_time":1.6}},"recorded_at":"2027-03-01T09:00:00.000252Z"},
  {"order":"old_first","outcome":{"counted":{"old_time":1.2,"new_time":1.5}},"recorded_at":"2027-03-01T09:00:00.000252Z"},
  {"order":"new_first","outcome":{"counted":{"old_time":1.2,"new_time":1.6}},"recorded_at":"2027-03-01T09:00:00.000252Z"},
  {"order":"old_first","outcome":{"counted":{"old_time":1.2,"new_time":1.6}},"recorded_at":"2027-03-01T09:00:00.000252Z"},
  {"order":"new_first","outcome":{"counted":{"old_time":1.2,"new_time":1.6}},"recorded_at":"2027-03-01T09:00:00.000252Z"}],"answers":[],"rule":"in_seconds"},"earlier":[]}]],"next_id":16}
