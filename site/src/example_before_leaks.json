{"phone":{
"battery":{"capacity":4200,"voltage":3850,"limit":5000000},
"regulators":[
{"id":1,"name":"Core buck","supply":"battery","kind":"buck","voltage":850,"limit":4000000,"idle":60,"curve":{"points":[{"current":10,"efficiency":2500},{"current":100,"efficiency":4800},{"current":1000,"efficiency":6800},{"current":10000,"efficiency":7900},{"current":100000,"efficiency":8600},{"current":1000000,"efficiency":8700}]},"input":{"low":2500,"high":5500},"is_pinned":false},
{"id":2,"name":"Memory buck","supply":"battery","kind":"buck","voltage":1100,"limit":900000,"idle":25,"curve":{"points":[{"current":10,"efficiency":5200},{"current":100,"efficiency":7200},{"current":1000,"efficiency":8300},{"current":10000,"efficiency":8900},{"current":100000,"efficiency":9200},{"current":1000000,"efficiency":8800}]},"input":{"low":2500,"high":5500},"is_pinned":false},
{"id":3,"name":"System buck","supply":"battery","kind":"buck","voltage":1800,"limit":250000,"idle":20,"curve":{"points":[{"current":10,"efficiency":5200},{"current":100,"efficiency":7200},{"current":1000,"efficiency":8300},{"current":10000,"efficiency":8900},{"current":100000,"efficiency":9200},{"current":1000000,"efficiency":8800}]},"input":{"low":2500,"high":5500},"is_pinned":false},
{"id":4,"name":"Media boost","supply":"battery","kind":"boost","voltage":5000,"limit":1200000,"idle":2400,"curve":{"points":[{"current":10,"efficiency":1200},{"current":100,"efficiency":2400},{"current":1000,"efficiency":5200},{"current":10000,"efficiency":7600},{"current":100000,"efficiency":8800},{"current":1000000,"efficiency":9000}]},"input":{"low":2500,"high":5500},"is_pinned":false},
{"id":5,"name":"Camera LDO","supply":{"regulator":3},"kind":"linear","voltage":2800,"limit":300000,"idle":350,"curve":{"points":[{"current":10,"efficiency":5200},{"current":100,"efficiency":7200},{"current":1000,"efficiency":8300},{"current":10000,"efficiency":8900},{"current":100000,"efficiency":9200},{"current":1000000,"efficiency":8800}]},"input":{"low":1600,"high":5500},"is_pinned":false},
{"id":6,"name":"Radio buck","supply":"battery","kind":"buck","voltage":3300,"limit":200000,"idle":90,"curve":{"points":[{"current":10,"efficiency":2500},{"current":100,"efficiency":4800},{"current":1000,"efficiency":6800},{"current":10000,"efficiency":7900},{"current":100000,"efficiency":8600},{"current":1000000,"efficiency":8700}]},"input":{"low":2500,"high":5500},"is_pinned":false},
{"id":7,"name":"Display boost","supply":"battery","kind":"boost","voltage":4600,"limit":400000,"idle":900,"curve":{"points":[{"current":10,"efficiency":1200},{"current":100,"efficiency":2400},{"current":1000,"efficiency":5200},{"current":10000,"efficiency":7600},{"current":100000,"efficiency":8800},{"current":1000000,"efficiency":9000}]},"input":{"low":2500,"high":5500},"is_pinned":false},
{"id":8,"name":"GPS LDO","supply":"battery","kind":"linear","voltage":1200,"limit":150000,"idle":40,"curve":{"points":[{"current":10,"efficiency":5200},{"current":100,"efficiency":7200},{"current":1000,"efficiency":8300},{"current":10000,"efficiency":8900},{"current":100000,"efficiency":9200},{"current":1000000,"efficiency":8800}]},"input":{"low":1600,"high":5500},"is_pinned":false},
{"id":9,"name":"Always-on LDO","supply":"battery","kind":"linear","voltage":1800,"limit":5000,"idle":2,"curve":{"points":[{"current":10,"efficiency":5200},{"current":100,"efficiency":7200},{"current":1000,"efficiency":8300},{"current":10000,"efficiency":8900},{"current":100000,"efficiency":9200},{"current":1000000,"efficiency":8800}]},"input":{"low":1600,"high":5500},"is_pinned":false}
],
"components":[
{"id":21,"name":"Processor","supply":{"regulator":0},"range":{"low":750,"high":950},"draws":[{"is_awake":true,"current":3000},{"is_awake":true,"current":70000},{"is_awake":true,"current":620000},{"is_awake":true,"current":280000},{"is_awake":true,"current":700000},{"is_awake":true,"current":1300000}],"is_pinned":false},
{"id":22,"name":"Graphics","supply":{"regulator":0},"range":{"low":750,"high":950},"draws":[{"is_awake":false,"current":520000},{"is_awake":false,"current":520000},{"is_awake":true,"current":160000},{"is_awake":true,"current":210000},{"is_awake":true,"current":380000},{"is_awake":true,"current":520000}],"is_pinned":false},
{"id":23,"name":"Memory","supply":{"regulator":1},"range":{"low":1060,"high":1170},"draws":[{"is_awake":true,"current":2400},{"is_awake":true,"current":18000},{"is_awake":true,"current":130000},{"is_awake":true,"current":150000},{"is_awake":true,"current":140000},{"is_awake":true,"current":380000}],"is_pinned":false},
{"id":24,"name":"Storage","supply":{"regulator":2},"range":{"low":1700,"high":1950},"draws":[{"is_awake":false,"current":160000},{"is_awake":true,"current":4000},{"is_awake":true,"current":14000},{"is_awake":true,"current":9000},{"is_awake":true,"current":10000},{"is_awake":true,"current":160000}],"is_pinned":false},
{"id":25,"name":"Proximity sensor","supply":{"regulator":2},"range":{"low":1700,"high":3600},"draws":[{"is_awake":true,"current":90},{"is_awake":true,"current":90},{"is_awake":true,"current":300},{"is_awake":true,"current":300},{"is_awake":true,"current":300},{"is_awake":true,"current":300}],"is_pinned":false},
{"id":26,"name":"Camera","supply":{"regulator":4},"range":{"low":2700,"high":3400},"draws":[{"is_awake":false,"current":240000},{"is_awake":false,"current":240000},{"is_awake":false,"current":240000},{"is_awake":false,"current":240000},{"is_awake":false,"current":240000},{"is_awake":true,"current":240000}],"is_pinned":false},
{"id":27,"name":"Motion sensor","supply":{"regulator":4},"range":{"low":1700,"high":3600},"draws":[{"is_awake":true,"current":20},{"is_awake":true,"current":20},{"is_awake":true,"current":200},{"is_awake":true,"current":200},{"is_awake":true,"current":900},{"is_awake":true,"current":900}],"is_pinned":false},
{"id":28,"name":"Speaker","supply":{"regulator":3},"range":{"low":4500,"high":5500},"draws":[{"is_awake":false,"current":36000},{"is_awake":false,"current":36000},{"is_awake":false,"current":36000},{"is_awake":true,"current":36000},{"is_awake":true,"current":22000},{"is_awake":false,"current":36000}],"is_pinned":false},
{"id":29,"name":"Wi-Fi","supply":{"regulator":5},"range":{"low":3000,"high":3600},"draws":[{"is_awake":true,"current":500},{"is_awake":true,"current":14000},{"is_awake":true,"current":62000},{"is_awake":true,"current":85000},{"is_awake":false,"current":85000},{"is_awake":true,"current":500}],"is_pinned":false},
{"id":30,"name":"Bluetooth","supply":{"regulator":5},"range":{"low":1700,"high":3600},"draws":[{"is_awake":true,"current":150},{"is_awake":true,"current":9000},{"is_awake":true,"current":150},{"is_awake":true,"current":150},{"is_awake":true,"current":150},{"is_awake":true,"current":150}],"is_pinned":false},
{"id":31,"name":"Display","supply":{"regulator":6},"range":{"low":4400,"high":4800},"draws":[{"is_awake":false,"current":190000},{"is_awake":false,"current":190000},{"is_awake":true,"current":105000},{"is_awake":true,"current":90000},{"is_awake":true,"current":190000},{"is_awake":true,"current":170000}],"is_pinned":false},
{"id":32,"name":"GPS","supply":{"regulator":7},"range":{"low":1050,"high":1300},"draws":[{"is_awake":false,"current":48000},{"is_awake":false,"current":48000},{"is_awake":false,"current":48000},{"is_awake":false,"current":48000},{"is_awake":true,"current":48000},{"is_awake":true,"current":22000}],"is_pinned":false},
{"id":33,"name":"Clock","supply":{"regulator":8},"range":{"low":1100,"high":3600},"draws":[{"is_awake":true,"current":10},{"is_awake":true,"current":10},{"is_awake":true,"current":10},{"is_awake":true,"current":10},{"is_awake":true,"current":10},{"is_awake":true,"current":10}],"is_pinned":false},
{"id":34,"name":"Modem","supply":"battery","range":{"low":3300,"high":4500},"draws":[{"is_awake":true,"current":2200},{"is_awake":true,"current":2200},{"is_awake":true,"current":26000},{"is_awake":true,"current":2200},{"is_awake":true,"current":75000},{"is_awake":true,"current":2200}],"is_pinned":false}
],
"activities":[
{"id":41,"name":"Standby","minutes":1080},
{"id":42,"name":"Music","minutes":90},
{"id":43,"name":"Browsing","minutes":135},
{"id":44,"name":"Video","minutes":75},
{"id":45,"name":"Maps","minutes":45},
{"id":46,"name":"Photos","minutes":15}
]
},"baseline":2188}
