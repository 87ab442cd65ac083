{
  "effective_from": "2027-03-01",
  "base_premium": 800.00,
  "min_premium": 300.00,
  "max_premium": 9000.00,
  "guarantee_days": 30,
  "questions": [
    {
      "id": "born", "prompt": "When were you born?", "life_days": 3650,
      "answer": {"type": "years_since", "bands": [
        {"from": 17, "to": 24, "factor": 1.8},
        {"from": 25, "to": 69, "factor": 1},
        {"from": 70, "factor": 1.3}
      ]}
    },
    {
      "id": "fit_to_drive", "prompt": "Has a doctor found you fit to drive?", "life_days": 365,
      "only_if": {"question": "born", "matches": {"range": {"from": 70}}},
      "answer": {"type": "choice", "options": {"yes": 1, "no": null}}
    },
    {
      "id": "claims", "prompt": "When did you make claims in the last 3 years?", "life_days": 20,
      "answer": {"type": "events", "months": 36, "bands": [
        {"from": 0, "to": 0, "factor": 0.9},
        {"from": 1, "to": 2, "factor": 1.25}
      ]}
    },
    {
      "id": "use", "prompt": "What is the car used for?", "life_days": 90,
      "answer": {"type": "choice", "options": {"private": 1, "business": 1.15, "racing": null}}
    },
    {
      "id": "business_miles", "prompt": "How many business miles a year?", "life_days": 60,
      "only_if": {"question": "use", "matches": {"one_of": ["business"]}},
      "answer": {"type": "number", "bands": [
        {"from": 0, "to": 4999, "factor": 1},
        {"from": 5000, "factor": 1.1275}
      ]}
    },
    {
      "id": "plate", "prompt": "What is the car's license plate?", "life_days": 365,
      "answer": {"type": "text"}
    }
  ]
}
