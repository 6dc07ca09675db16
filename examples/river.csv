url,fetched,status,fingerprint,modified,parent
http://elm.example/,2026-03-01T10:00:00Z,200,home1,,
http://elm.example/river.jpg,2026-03-06T18:00:00Z,200,river2,2026-03-05T06:00:00Z,http://elm.example/
http://elm.example/,2026-03-07T11:00:00Z,200,home2,2026-03-03T16:00:00Z,
