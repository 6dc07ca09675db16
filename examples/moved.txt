possible    2026-04-01T10:00:00Z  http://elm.example/
  Everything may have been live from 2026-03-20T08:00:00Z on. As of 2026-04-01T10:00:00Z:
  live         http://elm.example/           redirect  fetched 2026-04-01T10:00:00Z, known live at 2026-04-01T10:00:00Z -> https://elm.example/
  live         https://elm.example/          home2     fetched 2026-04-01T10:00:00Z, known live from 2026-03-20T08:00:00Z to 2026-04-01T10:00:00Z
  unconfirmed  https://elm.example/logo.png  redirect  fetched 2026-04-03T09:00:00Z, known live at 2026-04-03T09:00:00Z -> https://cdn.example/logo.png
  live         https://cdn.example/logo.png  logo1     fetched 2026-04-03T09:00:00Z, known live from 2026-01-10T08:00:00Z to 2026-04-03T09:00:00Z

1 capture: 0 consistent, 1 possible, 0 mismatched, 0 incomplete
