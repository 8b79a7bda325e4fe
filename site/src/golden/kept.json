{"entries":[[2,{"earlier":[{"id":1,"plan":{"title":"Lazy fonts","threshold":2.00,"runs":10,"confidence":"ninety_five","unit":"milliseconds"},"pair_count":5,"verdict":"unresolved","is_unfinished":false}],"kept":{"from":1,"pair_count":5,"origin":1},"carried_on":{"plan":{"title":"Lazy fonts","threshold":2.00,"runs":20,"confidence":"ninety_five","unit":"milliseconds"},"started_at":"2027-03-01T09:00:00.000252Z","seed":2788639468,"pairs":[
{"order":"new_first","outcome":{"counted":{"old_time":1201,"new_time":1213}},"recorded_at":"2027-03-01T09:00:00.000252Z"},
{"order":"old_first","outcome":{"counted":{"old_time":1209,"new_time":1198}},"recorded_at":"2027-03-01T09:00:00.000252Z"},
{"order":"new_first","outcome":{"counted":{"old_time":1196,"new_time":1207}},"recorded_at":"2027-03-01T09:00:00.000252Z"},
{"order":"old_first","outcome":{"counted":{"old_time":1208,"new_time":1199}},"recorded_at":"2027-03-01T09:00:00.000252Z"},
{"order":"old_first","outcome":{"counted":{"old_time":1202,"new_time":1209}},"recorded_at":"2027-03-01T09:00:00.000252Z"},
{"order":"new_first","outcome":{"counted":{"old_time":1205,"new_time":1203}},"recorded_at":"2027-03-01T09:00:00.000252Z"}],"answers":[],"rule":"in_seconds"}}]],"next_id":3,"deleted":[[1,{"series":1,"attempt":{"id":1,"plan":{"title":"Lazy fonts","threshold":2.00,"runs":10,"confidence":"ninety_five","unit":"milliseconds"},"pair_count":5,"verdict":"unresolved","is_unfinished":false}}]]}
