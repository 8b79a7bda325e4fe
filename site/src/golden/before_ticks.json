{"entries":[[1,{"trial":{"plan":{"title":"Lazy fonts","threshold":2.00,"runs":40,"confidence":"ninety_five","unit":"milliseconds"},"started_at":"2027-03-01T09:00:00.000252Z","seed":3330359800,"pairs":[{"order":"new_first","outcome":{"counted":{"old_time":112,"new_time":112}},"recorded_at":"2027-03-01T09:00:00.000252Z"},{"order":"old_first","outcome":{"counted":{"old_time":112,"new_time":112}},"recorded_at":"2027-03-01T09:00:00.000252Z"},{"order":"new_first","outcome":{"counted":{"old_time":112,"new_time":112}},"recorded_at":"2027-03-01T09:00:00.000252Z"},{"order":"old_first","outcome":{"counted":{"old_time":112,"new_time":112}},"recorded_at":"2027-03-01T09:00:00.000252Z"}],"answers":[],"rule":"in_seconds"},"earlier":[]}]],"next_id":2,"deleted":[]}
