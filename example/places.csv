kind,name
bed,North Cove
bed,East Bar
bed,South Flats
tank,T1
tank,T2
