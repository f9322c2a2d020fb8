{"title":"Alder Bay substation","margins":{"after_breaker":300,"after_fuse":150},"network":{"devices":[{"id":1,"name":"Incomer","kind":{"type":"breaker","steps":[0,100,200,300,400,500,600,700,800,900,1000,1100,1200],"chosen":800,"is_locked":true},"curve":{"points":[{"amps":600,"time":1719},{"amps":800,"time":1003},{"amps":1200,"time":630},{"amps":2000,"time":428},{"amps":2800,"time":353},{"amps":4000,"time":297},{"amps":6000,"time":252},{"amps":8000,"time":227},{"amps":12000,"time":199}]},"customers":0,"faults":[9000]},{"id":2,"name":"Hill feeder","kind":{"type":"breaker","steps":[0,50,100,150,200,250,300,350,400,450,500,550,600],"chosen":400,"is_locked":false},"curve":{"points":[{"amps":375,"time":2700},{"amps":500,"time":1350},{"amps":750,"time":675},{"amps":1250,"time":338},{"amps":1750,"time":225},{"amps":2500,"time":150},{"amps":3750,"time":96},{"amps":5000,"time":71},{"amps":7500,"time":47}]},"customers":420,"faults":[5200]},{"id":3,"name":"Ridge Road","kind":{"type":"breaker","steps":[0,50,100,150,200,250,300,350,400,450,500,550,600],"chosen":0,"is_locked":false},"curve":{"points":[{"amps":210,"time":1350},{"amps":280,"time":675},{"amps":420,"time":338},{"amps":700,"time":169},{"amps":980,"time":113},{"amps":1400,"time":75},{"amps":2100,"time":48},{"amps":2800,"time":36},{"amps":4200,"time":23}]},"customers":260,"faults":[2800]},{"id":4,"name":"Orchard Lane","kind":{"type":"fuse"},"curve":{"points":[{"amps":160,"time":13333},{"amps":240,"time":5000},{"amps":400,"time":1667},{"amps":800,"time":404},{"amps":1600,"time":100},{"amps":2400,"time":44},{"amps":4000,"time":16}]},"customers":35,"faults":[1100,1900]},{"id":5,"name":"Hilltop Farms","kind":{"type":"fuse"},"curve":{"points":[{"amps":100,"time":13333},{"amps":150,"time":5000},{"amps":250,"time":1667},{"amps":500,"time":404},{"amps":1000,"time":100},{"amps":1500,"time":44},{"amps":2500,"time":16}]},"customers":18,"faults":[1400]},{"id":6,"name":"School Street","kind":{"type":"fuse"},"curve":{"points":[{"amps":160,"time":13333},{"amps":240,"time":5000},{"amps":400,"time":1667},{"amps":800,"time":404},{"amps":1600,"time":100},{"amps":2400,"time":44},{"amps":4000,"time":16}]},"customers":140,"faults":[3100]},{"id":7,"name":"Harbor feeder","kind":{"type":"breaker","steps":[0,50,100,150,200,250,300,350,400,450,500,550,600],"chosen":100,"is_locked":false},"curve":{"points":[{"amps":375,"time":2700},{"amps":500,"time":1350},{"amps":750,"time":675},{"amps":1250,"time":338},{"amps":1750,"time":225},{"amps":2500,"time":150},{"amps":3750,"time":96},{"amps":5000,"time":71},{"amps":7500,"time":47}]},"customers":610,"faults":[6000]},{"id":8,"name":"Fish Market","kind":{"type":"fuse"},"curve":{"points":[{"amps":160,"time":13333},{"amps":240,"time":5000},{"amps":400,"time":1667},{"amps":800,"time":404},{"amps":1600,"time":100},{"amps":2400,"time":44},{"amps":4000,"time":16}]},"customers":75,"faults":[2400]},{"id":9,"name":"Lighthouse","kind":{"type":"fuse"},"curve":{"points":[{"amps":100,"time":13333},{"amps":150,"time":5000},{"amps":250,"time":1667},{"amps":500,"time":404},{"amps":1000,"time":100},{"amps":1500,"time":44},{"amps":2500,"time":16}]},"customers":4,"faults":[1500,3300]}],"depths":[0,1,2,3,3,2,1,2,2]}}
