{
  "name": "Kitt Peak",
  "latitude": 31.9583,
  "longitude": -111.5967,
  "time_zone": "America/Phoenix",
  "filters": ["U", "B", "V", "R", "I", "Ha"],
  "readout_seconds": 20,
  "airmass_limit": 2.0
}
