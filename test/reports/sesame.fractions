122241613172081973159586192776039126687/2026881293599994343510446184634148476387
683035586714157443147756730017457114367/2026881293599994343510446184634148476387
736948383668496455188510863724109428989/4053762587199988687020892369268296952774
869454684821405251795851831088258603587/2026881293599994343510446184634148476387
586195341117698248294312863585663565737/2026881293599994343510446184634148476387
60411038156811256866004397318176609173/8107525174399977374041784738536593905548
3115956381044083051538783855440943154361/36483863284799898183188031323414672574966
1007407071466565529215362150194887044437/2026881293599994343510446184634148476387
532692297830139361414443345962269853023/8107525174399977374041784738536593905548
253428150627450085214376629869278065387/2026881293599994343510446184634148476387
682221093276059877586576667516337665362/2026881293599994343510446184634148476387
194721679854701060546241917495299759392/2026881293599994343510446184634148476387
