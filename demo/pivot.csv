Region,Town,Item,Sales
North,Oslo,Nuts,4
,,Pins,5
,Oslo total,,9
,Bergen,Nuts,2
,,Pins,1
North total,,,12
South,Rome,Nuts,3
