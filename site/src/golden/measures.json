{"entries":[[1,{"trial":{"plan":{"title":"Lazy fonts","runs":40,"confidence":"ninety_five","unit":"milliseconds","measures":[{"name":"Paint","threshold":5.00},{"name":"Load","threshold":2.00},{"name":"Script","threshold":1.50}]},"started_at":"2027-03-01T09:00:00.000252Z","seed":1,"pairs":[
{"order":"new_first","outcome":{"all_failed":[[{"old_time":401},{"old_time":1201,"new_time":1399},{}],"The browser crashed"]},"recorded_at":"2027-03-01T09:00:00.000252Z"},
{"order":"old_first","outcome":{"all_excluded":[[{"old_time":401,"new_time":403},{"old_time":1501,"new_time":1580},{"old_time":1201,"new_time":1234}],"The machine was warming up",5]},"recorded_at":"2027-03-01T09:00:00.000252Z"},
{"order":"new_first","outcome":{"all_counted":[{"old_time":401,"new_time":403},{"old_time":1201,"new_time":1263},{"old_time":1201,"new_time":1234}]},"recorded_at":"2027-03-01T09:00:00.000252Z"},
{"order":"old_first","outcome":{"all_counted":[{"old_time":404,"new_time":401},{"old_time":1207,"new_time":1262},{"old_time":1227,"new_time":1192}]},"recorded_at":"2027-03-01T09:00:00.000252Z"},
{"order":"new_first","outcome":{"all_counted":[{"old_time":399,"new_time":402},{"old_time":1198,"new_time":1261},{"old_time":1188,"new_time":1223}]},"recorded_at":"2027-03-01T09:00:00.000252Z"},
{"order":"old_first","outcome":{"all_counted":[{"old_time":402,"new_time":400},{"old_time":1204,"new_time":1259},{"old_time":1214,"new_time":1199}]},"recorded_at":"2027-03-01T09:00:00.000252Z"},
{"order":"new_first","outcome":{"all_counted":[{"old_time":400,"new_time":401},{"old_time":1202,"new_time":1264},{"old_time":1202,"new_time":1231}]},"recorded_at":"2027-03-01T09:00:00.000252Z"}],"answers":[{"drift":{"cause":"warm_up","from":1,"until":2,"percent":25.03686463928559,"measure":1},"is_excluded":true,"after_pair":5}],"rule":"in_seconds"},"earlier":[]}],
[2,{"trial":{"plan":{"title":"Lazy fonts","runs":40,"confidence":"ninety_five","unit":"milliseconds","measures":[{"name":"Paint","threshold":5.00},{"name":"Load","threshold":2.00}]},"started_at":"2027-03-01T09:00:00.000252Z","seed":2,"pairs":[],"answers":[],"rule":"in_seconds"},"earlier":[{"id":1,"plan":{"title":"Lazy fonts","runs":40,"confidence":"ninety_five","unit":"milliseconds","measures":[{"name":"Paint","threshold":5.00},{"name":"Load","threshold":2.00},{"name":"Script","threshold":1.50}]},"pair_count":7,"verdict":"real","is_unfinished":false}]}]],"next_id":3,"deleted":[]}
