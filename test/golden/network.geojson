{"type":"FeatureCollection","features":[
{"type":"Feature","properties":{"kind":"junction","id":"J1"},"geometry":{"type":"Point","coordinates":[8,47,900]}},
{"type":"Feature","properties":{"kind":"junction","id":"J2"},"geometry":{"type":"Point","coordinates":[8.001,47,910]}},
{"type":"Feature","properties":{"kind":"junction","id":"J3"},"geometry":{"type":"Point","coordinates":[8.002,47,910]}},
{"type":"Feature","properties":{"kind":"junction","id":"J4"},"geometry":{"type":"Point","coordinates":[8.001,47.001,950]}},
{"type":"Feature","properties":{"kind":"segment","id":"S1","from":"J1","to":"J2","length_m":76.06,"hikes":["Lake","Peak"]},"geometry":{"type":"LineString","coordinates":[[8,47,900],[8.001,47,910]]}},
{"type":"Feature","properties":{"kind":"segment","id":"S2","from":"J2","to":"J3","length_m":76.06,"hikes":["Lake"]},"geometry":{"type":"LineString","coordinates":[[8.001,47,910],[8.002,47,910]]}},
{"type":"Feature","properties":{"kind":"segment","id":"S3","from":"J4","to":"J2","length_m":111.17,"hikes":["Peak"]},"geometry":{"type":"LineString","coordinates":[[8.001,47.001,950],[8.001,47.00005205,910.909],[8.001,47,910]]}},
{"type":"Feature","properties":{"kind":"note","hike":"Peak","segment":"S3","moved_m":38.03,"original":[8.0015,47.001],"note":{"hike":"Peak","text":"View"}},"geometry":{"type":"Point","coordinates":[8.001,47.001,950]}}
]}
