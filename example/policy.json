{
  "burst_window": "10m",
  "ladders": {
    "spam": [{}, {"posting": "1d"}, {"posting": "7d", "messaging": "7d"}],
    "abuse": [{"posting": "2d"}, {"posting": "permanent", "uploads": "30d"}]
  }
}
