lot,full,noted by
Cedar Rest Area,18:00-05:00,Ann
Platte Fuel,19:00-04:00,Bo
Big Oak,19:30-06:00,Ann
big oak,18:30-05:00,Cy
