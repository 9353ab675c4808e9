ingredient,energy (kJ),fat (g),saturates (g),sugars (g),protein (g),salt (g)
sugar,1700,0,0,100,0,0
palm oil,3700,100,47..51,0,0,0
rapeseed oil,3700,100,6..8,0,0,0
hazelnuts,2600..2800,58..64,4..5,4..5,14..16,0
skimmed milk powder,1480..1540,0.5..1,0.3..0.6,50..53,34..36,1..1.4
cocoa powder,1250..1350,10..12,6..7,<1,21..24,<0.1
lecithin,3100..3400,90..100,12..16,<4,0,0
