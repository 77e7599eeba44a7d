order,line,supermarket,product,currency,price,stickers,spares
AH-101,north,Albert Heijn,Roses,EUR,4.99,1200,12
TE-550,south,Tesco,Tulips,GBP,3.50,900,10
AH-102,north,Albert Heijn,Freesias,EUR,4.99,300,3
ED-731,north,Edeka,Spring mix,EUR,7.49,1500,15
TE-551,south,Tesco,Lilies,GBP,6.00,450,5
LI-208,west,Lidl,Tulips,EUR,2.99,600,6
