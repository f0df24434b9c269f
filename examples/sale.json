{
  "lots": [
    {"number": 101, "garden": "Kangaita", "grade": "PF1", "sacks": 40, "kg_per_sack": 68, "reserve": 2.60},
    {"number": 102, "garden": "Gitugi", "grade": "PF1", "sacks": 40, "kg_per_sack": 68, "reserve": 2.60},
    {"number": 103, "garden": "Milima", "grade": "PF1", "sacks": 40, "kg_per_sack": 68, "reserve": 2.45},
    {"number": 104, "garden": "Kapchorua", "grade": "BP1", "sacks": 100, "kg_per_sack": 60, "reserve": 2.10},
    {"number": 105, "garden": "Gitugi", "grade": "PD", "sacks": 20, "kg_per_sack": 75, "reserve": 2.90},
    {"number": 106, "garden": "Milima", "grade": "PD", "sacks": 20, "kg_per_sack": 75, "reserve": 2.30},
    {"number": 107, "garden": "Kangaita", "grade": "PD", "sacks": 40, "kg_per_sack": 75, "reserve": 2.30}
  ],
  "buyers": [
    {"name": "Baraka Teas"},
    {"name": "Nile Packers", "spending_limit": 18000},
    {"name": "Pwani Blends"}
  ],
  "instructions": [
    {"id": "baraka-1", "buyer": "Baraka Teas", "grade": "PF1", "gardens": ["Kangaita", "Gitugi", "Milima"], "sacks": 80, "max_price": 3.20, "budget": 15500},
    {"id": "nile-1", "buyer": "Nile Packers", "grade": "PF1", "sacks": 40, "max_price": 2.95, "budget": 9000},
    {"id": "nile-2", "buyer": "Nile Packers", "grade": "BP1", "sacks": 80, "max_price": 2.50, "budget": 12000},
    {"id": "pwani-1", "buyer": "Pwani Blends", "grade": "BP1", "sacks": 40, "max_price": 2.40, "budget": 6000},
    {"id": "baraka-2", "buyer": "Baraka Teas", "grade": "BP1", "sacks": 100, "max_price": 2.25, "budget": 14000},
    {"id": "pwani-2", "buyer": "Pwani Blends", "grade": "PD", "sacks": 60, "max_price": 2.75, "budget": 12000}
  ],
  "splits": [["nile-2", "pwani-1"]]
}
