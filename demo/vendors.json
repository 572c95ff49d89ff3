[
  {
    "name": "acme",
    "portal": "http://127.0.0.1:8301",
    "requests_per_minute": 20,
    "parts_per_claim": 2,
    "timeout_seconds": 2,
    "settle_seconds": 3,
    "warranty": {
      "days": {"HD-4T": 36500, "MB-X9": 365},
      "excluded_failures": ["DROPPED"]
    }
  }
]
