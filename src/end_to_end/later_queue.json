{"entries":{
"SN-1":{"part":{"serial":"SN-1","part_number":"HD-4T","failure_code":"E12","purchased":"2026-01-15"},"status":"queued","setback":{"failures":2,"reason":"the portal answered with status 500","batch_size":2},"outage":{"reason":"the portal answered with status 500","batch_size":1}},
"SN-2":{"part":{"serial":"SN-2","part_number":"HD-4T","failure_code":"E12","purchased":"2026-01-15"},"status":{"refused":["acme","seal broken"]}},
"SN-3":{"part":{"serial":"SN-3","part_number":"HD-4T","failure_code":"E12","purchased":"2026-01-15"},"status":{"sent":"acme"},"sent_on":"2026-06-05"},
"SN-4":{"part":{"serial":"SN-4","part_number":"HD-4T","failure_code":"E12","purchased":"2026-01-15"},"status":{"filed":{"vendor":"acme","claim_number":"-7","recorded":"2026-06-03"}}},
"SN-5":{"part":{"serial":"SN-5","part_number":"HD-4T","failure_code":"E12","purchased":"2026-01-15"},"status":{"filed":{"vendor":"acme","claim_number":"-7","recorded":"2026-06-05"}},"sent_on":"2026-06-04"},
"SN-6":{"part":{"serial":"SN-6","part_number":"HD-4T","failure_code":"E12","purchased":"2026-01-15"},"status":{"filed":{"vendor":"gone","claim_number":"G-1","recorded":"2026-06-01"}}},
"SN-7":{"part":{"serial":"SN-7","part_number":"HD-4T","failure_code":"E12","purchased":"2026-01-15"},"status":{"filed":{"vendor":"gone","claim_number":"G-1","recorded":"2026-06-01","closure":{"date":"2026-06-09","outcome":{"credited":10.00}}}}}
}}
