{
  "lists": {
    "board": {"item": "person", "with": ["code"]},
    "years": {"item": "year", "with": ["code"]}
  },
  "registries": [
    {
      "name": "business",
      "url": "http://127.0.0.1:8700/business",
      "limits": {"max_batch": 3, "max_concurrent": 2, "max_calls": 5, "timeout_ms": 1000},
      "lookups": [
        {"name": "company", "needs": ["code"], "gives": ["name", "address_id", "board"], "purposes": ["grant", "permit"]}
      ]
    },
    {
      "name": "tax",
      "url": "http://127.0.0.1:8700/tax",
      "limits": {"max_batch": 10, "max_concurrent": 1, "max_calls": 10, "timeout_ms": 1000},
      "lookups": [
        {"name": "vat", "needs": ["code"], "gives": ["vat_number"], "purposes": ["grant"]},
        {"name": "payer", "needs": ["vat_number"], "gives": ["name", "address_id"], "purposes": ["grant"]},
        {"name": "turnover", "needs": ["code", "year"], "gives": ["turnover"], "purposes": ["grant"]}
      ]
    },
    {
      "name": "land",
      "url": "http://127.0.0.1:8700/land",
      "limits": {"max_batch": 5, "max_concurrent": 2, "max_calls": 10, "timeout_ms": 1000},
      "lookups": [
        {"name": "address", "needs": ["address_id"], "gives": ["address"], "purposes": ["grant", "permit"]}
      ]
    },
    {
      "name": "people",
      "url": "http://127.0.0.1:8700/people",
      "limits": {"max_batch": 4, "max_concurrent": 2, "max_calls": 10, "timeout_ms": 1000},
      "lookups": [
        {"name": "person", "needs": ["person"], "gives": ["name"], "purposes": ["grant", "permit"]}
      ]
    }
  ]
}
