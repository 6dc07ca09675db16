consistent  2026-03-01T10:00:00Z  http://elm.example/
  Everything was live at 2026-03-01T10:00:00Z.
  live  http://elm.example/            home1  fetched 2026-03-01T10:00:00Z, known live at 2026-03-01T10:00:00Z
  live  http://elm.example/site.css    css1   fetched 2026-03-04T09:00:00Z, known live from 2026-01-10T08:00:00Z to 2026-03-04T09:00:00Z
  live  http://elm.example/serif.woff  font1  fetched 2026-03-05T09:00:00Z, known live from 2025-06-01T12:00:00Z to 2026-03-05T09:00:00Z

incomplete  2026-03-01T10:15:00Z  http://elm.example/choir
  The logs have no content for some of it. As of the page's fetch:
  live     http://elm.example/choir      choir1  fetched 2026-03-01T10:15:00Z, known live at 2026-03-01T10:15:00Z
  missing  http://elm.example/choir.jpg  -       no content (status 404)

possible    2026-03-01T10:05:00Z  http://elm.example/fair
  Everything may have been live at any time. As of 2026-03-01T10:05:00Z:
  live         http://elm.example/fair        fair1    fetched 2026-03-01T10:05:00Z, known live at 2026-03-01T10:05:00Z
  unconfirmed  http://elm.example/poster.jpg  poster1  fetched 2026-03-06T18:00:00Z, known live at 2026-03-06T18:00:00Z

mismatched  2026-03-01T10:10:00Z  http://elm.example/flood
  No full set of parts can have been live with the page. As of its fetch:
  live     http://elm.example/flood      flood1  fetched 2026-03-01T10:10:00Z, known live at 2026-03-01T10:10:00Z
  too new  http://elm.example/river.jpg  river2  fetched 2026-03-06T18:05:00Z, known live from 2026-03-05T06:00:00Z to 2026-03-06T18:05:00Z

consistent  2026-03-07T11:00:00Z  http://elm.example/flood
  Everything was live from 2026-03-05T06:00:00Z to 2026-03-06T18:05:00Z.
  live  http://elm.example/flood      flood2  fetched 2026-03-07T11:00:00Z, known live from 2026-03-03T16:00:00Z to 2026-03-07T11:00:00Z
  live  http://elm.example/river.jpg  river2  fetched 2026-03-06T18:05:00Z, known live from 2026-03-05T06:00:00Z to 2026-03-06T18:05:00Z
  Note: no parts were logged for this version of http://elm.example/flood, so it has its neighbors'.

5 captures: 2 consistent, 1 possible, 1 mismatched, 1 incomplete
