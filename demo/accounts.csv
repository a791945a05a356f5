Profit and loss
,
,2024,2025
Income
Sales,40,50
Fees,9,2
Total income,49,52
,
Costs
Rent,3,4
Wages,20,22
Total costs,23,27
,
Net profit,26,26
