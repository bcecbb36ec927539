bed,from,through,purify_hours,reason
North Cove,2026-11-02,2026-11-06,44,heavy rain
South Flats,2026-11-03,,,a fuel spill
