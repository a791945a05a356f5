Harbor Bakery: spring report
,
Sales by shop,,,,,Ovens
Shop,Loaves,Takings,Opened,,Oven,Old Bess,Dragon,Tiny
Quay,1200,3480.5,2019-04-01,,Trays,12,20,4
Market,860,2494,2021-09-15,,Serviced,2026-01-10,2026-02-02,2025-11-30
Station,n/a,310,2026-05-20,,Gas,true,true,false
Page 1
,
Shop,Loaves,Takings,Opened,,,April,May
Hill,410,1189,2024-02-29,,Rye,310,325
Airport*,95,420.25,2026-05-28,,Spelt,120,180
* Open on weekends only
