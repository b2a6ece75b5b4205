town,local champion,trained staff,matching funds,rural location,budget cuts,earlier pilot,worked
Alderbury,yes,yes,no,yes,no,no,yes
Alderfield,yes,yes,yes,no,yes,yes,yes
Alderford,yes,no,yes,yes,no,no,yes
Alderwick,no,yes,no,yes,no,no,no
Ashbury,yes,yes,yes,no,yes,no,no
Ashfield,no,yes,no,yes,yes,yes,no
Ashford,no,yes,yes,no,no,no,no
Ashwick,no,no,yes,no,no,no,no
Birchbury,no,yes,no,yes,no,no,no
Birchfield,yes,yes,yes,no,no,no,yes
Birchford,no,yes,no,no,no,no,no
Birchwick,no,no,no,no,yes,no,no
Brookbury,no,no,no,yes,no,no,no
Brookfield,yes,yes,yes,yes,yes,no,yes
Brookford,yes,yes,yes,no,yes,no,no
Brookwick,no,no,no,no,yes,no,no
Cedarbury,yes,no,no,yes,yes,yes,no
Cedarfield,yes,yes,no,yes,yes,no,no
Cedarford,yes,yes,no,no,no,no,yes
Cedarwick,no,yes,no,no,no,no,no
Claybury,yes,yes,yes,no,yes,yes,yes
Clayfield,yes,yes,yes,yes,yes,yes,yes
Clayford,yes,yes,yes,no,no,yes,yes
Claywick,yes,yes,yes,yes,no,no,no
Elmbury,yes,yes,yes,yes,no,no,yes
Elmfield,no,yes,yes,no,no,yes,yes
Elmford,no,yes,no,no,no,no,no
Elmwick,yes,yes,yes,no,no,no,yes
Fernbury,yes,yes,no,no,no,no,yes
Fernfield,no,no,yes,no,no,yes,yes
Fernford,yes,yes,yes,no,no,no,yes
Fernwick,no,no,no,yes,yes,yes,no
Glenbury,yes,yes,no,no,no,no,yes
Glenfield,no,no,yes,no,no,no,no
Glenford,no,yes,yes,no,no,no,no
Glenwick,no,yes,yes,no,no,yes,yes
Hazelbury,yes,yes,no,no,yes,no,no
Hazelfield,no,no,yes,no,yes,yes,yes
Hazelford,no,no,no,no,no,no,no
Hazelwick,no,yes,yes,yes,yes,no,no
Hollybury,yes,yes,yes,no,no,no,yes
Hollyfield,no,no,yes,no,no,no,no
Hollyford,no,yes,yes,yes,yes,no,no
Hollywick,yes,yes,no,no,no,no,yes
Larkbury,no,no,yes,no,yes,no,no
Larkfield,no,yes,no,no,no,no,no
Larkford,no,yes,no,no,no,no,no
Larkwick,yes,no,no,no,no,no,no
Maplebury,no,no,no,yes,yes,no,no
Maplefield,yes,yes,yes,no,no,no,yes
Mapleford,yes,no,no,yes,no,no,no
Maplewick,yes,no,yes,no,no,no,no
Millbury,yes,yes,no,yes,yes,no,no
Millfield,no,yes,no,no,yes,no,no
Millford,no,yes,yes,no,no,no,no
Millwick,yes,yes,yes,no,yes,yes,yes
Oakbury,yes,no,no,yes,yes,no,no
Oakfield,no,no,yes,yes,no,no,no
Oakford,yes,no,no,no,yes,no,no
Oakwick,yes,no,no,yes,no,no,no
