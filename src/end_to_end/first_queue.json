{"entries": {
  "SN-1": {
    "part": {"serial": "SN-1", "part_number": "HD-4T", "failure_code": "E12", "purchased": "2026-06-01"},
    "status": "queued"
  },
  "SN-2": {
    "part": {"serial": "SN-2", "part_number": "HD-4T", "failure_code": "NFF", "purchased": "2026-06-01"},
    "status": {"refused": ["acme", "seal broken"]}
  },
  "SN-3": {
    "part": {"serial": "SN-3", "part_number": "MB-X9", "failure_code": "E40", "purchased": "2026-06-01"},
    "status": {"sent": "bolt"}
  },
  "SN-4": {
    "part": {"serial": "SN-4", "part_number": "HD-4T", "failure_code": "E7", "purchased": "2026-03-01"},
    "status": {"filed": {"vendor": "acme", "claim_number": "A-3", "recorded": "2026-06-03"}}
  }
}}
