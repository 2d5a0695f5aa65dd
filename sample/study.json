{
  "open": 0,
  "interpretations": [
    {"name": "One shock", "evidence_km": 15, "curves": [
      {"grade": 6, "points": [
        {"latitude": 43.19, "longitude": 13.05},
        {"latitude": 43.05, "longitude": 13.45},
        {"latitude": 42.70, "longitude": 13.62},
        {"latitude": 42.28, "longitude": 13.55},
        {"latitude": 42.27, "longitude": 13.00},
        {"latitude": 42.48, "longitude": 12.58},
        {"latitude": 42.95, "longitude": 12.58}
      ]},
      {"grade": 7, "points": [
        {"latitude": 43.00, "longitude": 13.05},
        {"latitude": 42.86, "longitude": 13.38},
        {"latitude": 42.58, "longitude": 13.47},
        {"latitude": 42.32, "longitude": 13.43},
        {"latitude": 42.37, "longitude": 12.85},
        {"latitude": 42.65, "longitude": 12.69},
        {"latitude": 42.91, "longitude": 12.71}
      ]},
      {"grade": 8, "points": [
        {"latitude": 42.91, "longitude": 13.05},
        {"latitude": 42.80, "longitude": 13.32},
        {"latitude": 42.58, "longitude": 13.37},
        {"latitude": 42.48, "longitude": 13.23},
        {"latitude": 42.53, "longitude": 12.94},
        {"latitude": 42.82, "longitude": 12.87}
      ]},
      {"grade": 9, "points": [
        {"latitude": 42.84, "longitude": 13.08},
        {"latitude": 42.73, "longitude": 13.28},
        {"latitude": 42.60, "longitude": 13.31},
        {"latitude": 42.58, "longitude": 13.10},
        {"latitude": 42.66, "longitude": 12.93}
      ]}
    ]},
    {"name": "Two shocks", "evidence_km": 15, "curves": [
      {"grade": 6, "points": [
        {"latitude": 43.19, "longitude": 13.05},
        {"latitude": 43.05, "longitude": 13.45},
        {"latitude": 42.70, "longitude": 13.62},
        {"latitude": 42.28, "longitude": 13.55},
        {"latitude": 42.27, "longitude": 13.00},
        {"latitude": 42.48, "longitude": 12.58},
        {"latitude": 42.95, "longitude": 12.58}
      ]},
      {"grade": 7, "points": [
        {"latitude": 43.00, "longitude": 13.05},
        {"latitude": 42.86, "longitude": 13.38},
        {"latitude": 42.58, "longitude": 13.47},
        {"latitude": 42.32, "longitude": 13.43},
        {"latitude": 42.37, "longitude": 12.85},
        {"latitude": 42.65, "longitude": 12.69},
        {"latitude": 42.91, "longitude": 12.71}
      ]},
      {"grade": 8, "points": [
        {"latitude": 42.91, "longitude": 13.05},
        {"latitude": 42.80, "longitude": 13.32},
        {"latitude": 42.58, "longitude": 13.37},
        {"latitude": 42.48, "longitude": 13.25},
        {"latitude": 42.56, "longitude": 13.11},
        {"latitude": 42.54, "longitude": 12.94},
        {"latitude": 42.76, "longitude": 12.85},
        {"latitude": 42.85, "longitude": 12.74},
        {"latitude": 42.89, "longitude": 12.75},
        {"latitude": 42.87, "longitude": 12.88}
      ]},
      {"grade": 9, "points": [
        {"latitude": 42.84, "longitude": 13.08},
        {"latitude": 42.73, "longitude": 13.28},
        {"latitude": 42.60, "longitude": 13.31},
        {"latitude": 42.59, "longitude": 13.10},
        {"latitude": 42.66, "longitude": 12.93}
      ]},
      {"grade": 10, "points": [
        {"latitude": 42.82, "longitude": 13.09},
        {"latitude": 42.78, "longitude": 13.13},
        {"latitude": 42.75, "longitude": 13.07},
        {"latitude": 42.79, "longitude": 13.05}
      ]},
      {"grade": 10, "points": [
        {"latitude": 42.66, "longitude": 13.17},
        {"latitude": 42.63, "longitude": 13.22},
        {"latitude": 42.60, "longitude": 13.17},
        {"latitude": 42.63, "longitude": 13.12}
      ]}
    ]}
  ]
}
