url,fetched,status,fingerprint,modified,parent
http://elm.example/,2026-03-09T10:00:00Z,304,,,
http://elm.example/logo.png,2026-03-10T10:00:00Z,304,,,http://elm.example/
