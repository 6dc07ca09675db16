url,fetched,status,fingerprint,modified,parent,location
http://elm.example/,2026-04-01T10:00:00Z,301,,,,https://elm.example/
https://elm.example/,2026-04-01T10:00:00Z,200,home2,2026-03-20T08:00:00Z,http://elm.example/,
https://elm.example/logo.png,2026-04-03T09:00:00Z,302,,,https://elm.example/,//cdn.example/logo.png
https://cdn.example/logo.png,2026-04-03T09:00:00Z,200,logo1,2026-01-10T08:00:00Z,https://elm.example/logo.png,
