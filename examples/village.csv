url,fetched,status,fingerprint,modified,parent
http://elm.example/,2026-03-01T10:00:00Z,200,home1,,
http://elm.example/site.css,2026-03-04T09:00:00Z,200,css1,2026-01-10T08:00:00Z,http://elm.example/
http://elm.example/serif.woff,2026-03-05T09:00:00Z,200,font1,2025-06-01T12:00:00Z,http://elm.example/site.css
http://elm.example/fair,2026-03-01T10:05:00Z,200,fair1,,
http://elm.example/poster.jpg,2026-03-06T18:00:00Z,200,poster1,,http://elm.example/fair
http://elm.example/flood,2026-03-01T10:10:00Z,200,flood1,,
http://elm.example/river.jpg,2026-03-02T07:00:00Z,503,oops,,http://elm.example/flood
http://elm.example/river.jpg,2026-03-06T18:05:00Z,200,river2,2026-03-05T06:00:00Z,http://elm.example/flood
http://elm.example/flood,2026-03-07T11:00:00Z,200,flood2,2026-03-03T16:00:00Z,
http://elm.example/choir,2026-03-01T10:15:00Z,200,choir1,,
http://elm.example/choir.jpg,2026-03-06T18:10:00Z,404,notfound,,http://elm.example/choir
