lot,full
Cedar Rest Area,Sun-Thu 18:00-05:00
Big Oak,18:30-05:00
