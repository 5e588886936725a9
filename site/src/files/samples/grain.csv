,,1766,,1767,,1768,,1769,,1770,,1771,,1772,,1773,,1774,,1775,
Market,Grain,Spring,Autumn,Spring,Autumn,Spring,Autumn,Spring,Autumn,Spring,Autumn,Spring,Autumn,Spring,Autumn,Spring,Autumn,Spring,Autumn,Spring,Autumn
Altmark,Wheat,11,9.25,11.25,9.5,10,8,11.125,10,17.25,14.75,24.25,21.125,..,18,..,11,10.25,8.75,12,10
Altmark,Rye,8.25,6.625,8.5,7,7.5,6.5,8.75,6.625,12.25,11.25,18.5,16,16.5,13,10.375,9,8,6.75,8,..
Altmark,Barley,5.125,4.75,5.75,4.5,..,4.5,6,5.375,9,7.5,14,..,10.75,9.375,..,6.25,6,4.75,6.5,5
Altmark,Oats,3,2.875,3.5,3,3.25,2.75,3.75,3.125,6,4.625,8.5,6.5,6.625,6.25,4.5,3.375,3.375,2.75,3.75,3
Brückenau,Wheat,11.75,10,13.875,10.5,12.75,9.375,14.5,10.75,22.25,17.25,30.25,26,..,22.875,16.75,13.25,12.5,11.25,14,11.5
Brückenau,Rye,9.75,7.5,9.5,8.25,9,7,10.375,8.75,16.75,12.625,21.5,17.75,19.75,16,11.375,10,10,7.875,10.5,8.25
Brückenau,Barley,6.25,5.5,7.375,6,6,5.625,7.625,6.25,10.5,9,15.5,13.5,..,12,9.125,7.25,6.875,5.75,7.5,6.25
Brückenau,Oats,3.75,3.125,..,3.5,4,3,4.5,3.5,7,5.25,9.5,7.625,8,6.75,5.125,4.5,4.25,3.625,4.125,3.75
Sankt Ulrich,Rye,7.25,6,7.25,6,6.5,5.375,7.875,6,11,10,15.75,13.5,14.25,12,8.875,7.25,7.25,6.5,7,6.75
Sankt Ulrich,Barley,4.75,4,5,4.625,5,3.75,5.75,4.25,8.25,6.75,12,9.5,9.75,8.25,6.5,5.25,5.25,4.25,5.375,4.75
Sankt Ulrich,Oats,3,2.5,3.125,2.5,2.875,2.25,3.5,2.875,5,4,6.75,5.75,6.5,5.5,..,3.125,3.25,2.75,3.25,2.75
Oberhafen,Wheat,13.75,12,16.5,13.25,14.5,11.25,16.25,12.5,25.25,22,..,28.75,29.5,24.75,18,15.125,16.25,12.375,16.25,13.25
Oberhafen,Rye,10.5,9,..,9.5,10,8.75,11.5,10.5,17,15.25,24.875,20.25,23.25,18.25,14.5,12,11.875,9,12.25,9.625
Oberhafen,Barley,7.75,6.75,8.25,7,7,..,8,6.75,13.5,11.25,18.25,16.25,17,..,10.5,8.75,7.625,6.5,7.875,7.25
Weißenfeld,Wheat,9,7.125,8.75,7.5,8.375,6.375,..,7.75,13.5,12.5,19.5,16.75,16.5,15.25,10.75,..,8.375,7.25,8.75,8
Weißenfeld,Rye,6,5.5,6.25,5.5,6.25,4.75,6.5,5.5,10.25,9,14,13,12.5,..,8,6.75,6.25,5.5,6.75,5.5
Weißenfeld,Barley,4.5,3.75,4.5,3.75,4.25,3.5,5,4.25,..,6.25,11.25,9,9.25,7.75,5.5,5,4.5,3.75,4.75,3.875
Weißenfeld,Oats,2.75,2.25,2.75,2.25,2.5,2.25,2.875,2.25,4.75,3.5,6,5,5.5,4.5,3.25,3,..,2.5,2.75,2.5
