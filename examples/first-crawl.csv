url,fetched,status,fingerprint,modified,parent
http://elm.example/,2026-03-02T10:00:00Z,200,home1,2026-03-01T10:00:00Z,
http://elm.example/logo.png,2026-03-03T10:00:00Z,200,logo1,2026-03-01T10:00:00Z,http://elm.example/
