{"id":"f1","purpose":"grant","known":{"code":"10000001"},"wanted":["address"],"deadline_ms":2000}
{"id":"f2","purpose":"permit","known":{"code":"10000002"},"wanted":["name","vat_number"],"deadline_ms":2000}
{"id":"f3","purpose":"grant","known":{"code":"10000002"},"wanted":["name"],"deadline_ms":2000,"cross_check":true}
{"id":"f4","purpose":"grant","known":{"code":"99999999"},"wanted":["name"],"deadline_ms":2000}
{"id":"f5","purpose":"permit","known":{"code":"10000001"},"wanted":["name","board"],"each":{"board":["name"]},"deadline_ms":2000}
{"id":"f6","purpose":"grant","known":{"code":"10000001","years":["2024","2025","2026"]},"wanted":["years"],"each":{"years":["turnover"]},"sum":{"years":["turnover"]},"deadline_ms":2000}
