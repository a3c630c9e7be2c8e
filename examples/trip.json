{
  "start": "Joliet yard",
  "departs": "09:45",
  "limits": {
    "driving": "11:00",
    "shift": "14:00",
    "driving_between_breaks": "8:00",
    "break_length": "0:30",
    "rest_length": "10:00"
  },
  "route": [
    {"type": "lot", "name": "Prairie Plaza", "drive": "3:30"},
    {"type": "lot", "name": "Cedar Rest Area", "drive": "3:45"},
    {"type": "lot", "name": "Platte Fuel", "drive": "1:30"},
    {"type": "lot", "name": "Big Oak", "drive": "1:45"},
    {"type": "dock", "name": "Sidney Foods", "drive": "3:30", "open": ["06:00-10:00"], "work": "1:30"}
  ]
}
