{
  "start": "Joliet yard",
  "departs": "Fri 09:45",
  "limits": {
    "driving": "11:00",
    "shift": "14:00",
    "driving_between_breaks": "8:00",
    "break_length": "0:30",
    "rest_length": "10:00",
    "weekly": "70:00",
    "restart_length": "34:00"
  },
  "used": {"weekly": "62:00"},
  "route": [
    {"type": "lot", "name": "Cedar Rest Area", "drive": "7:15"},
    {"type": "lot", "name": "Big Oak", "drive": "3:15"},
    {"type": "dock", "name": "Sidney Foods", "drive": "3:30", "work": "1:30",
     "open": ["Mon-Fri 06:00-10:00", "Sat 08:00-10:00"], "max_wait": "1:00"}
  ]
}
