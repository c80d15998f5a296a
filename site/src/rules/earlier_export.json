{"format":"taktwerk-1","sending_order":"overdue alarms, then nearest deadline","alarm_overdue_ms":2000,"reading_plan":[{"screen_id":100,"screen":"Filler","load":"46.7%","verdict":"fresh","requests":[{"first_word":0,"words":3,"every_ms":1000,"serves_alarm":true,"serves":["Emergency stop pressed","Guard door open","Air pressure low"]},{"first_word":100,"words":14,"every_ms":2000,"serves_alarm":false,"serves":["Buffer tank","Bottles today","Rejects"]},{"first_word":102,"words":6,"every_ms":250,"serves_alarm":false,"serves":["Fill pressure","Line speed","Product temperature"]},{"first_word":120,"words":2,"every_ms":1000,"serves_alarm":false,"serves":["Automatic","CO₂ valve","Caps low","Rinser"]},{"first_word":200,"words":5,"every_ms":500,"serves_alarm":true,"serves":["Filler drive: Running","Filler drive: Fault","Filler drive: Speed","Filler drive: Current","Filler drive: Winding"]},{"first_word":206,"words":2,"every_ms":10000,"serves_alarm":false,"serves":["Filler drive: Run time"]},{"first_word":208,"words":17,"every_ms":1000,"serves_alarm":true,"serves":["Capper: Running","Capper: Tripped","Capper: Current","Infeed: Fault","Rinser belt: Fault"]},{"first_word":232,"words":25,"every_ms":1000,"serves_alarm":true,"serves":["Labeller belt: Fault","Buffer table: Fault","Packer belt: Fault","Spray pump: Tripped"]}]},{"screen_id":200,"screen":"Conveyors","load":"114.8%","verdict":"overloaded","requests":[{"first_word":0,"words":3,"every_ms":1000,"serves_alarm":true,"serves":["Emergency stop pressed","Guard door open","Air pressure low"]},{"first_word":121,"words":1,"every_ms":250,"serves_alarm":false,"serves":["Bottles at infeed","Table nearly full"]},{"first_word":140,"words":2,"every_ms":100,"serves_alarm":false,"serves":["Belt tension"]},{"first_word":200,"words":9,"every_ms":1000,"serves_alarm":true,"serves":["Filler drive: Fault","Capper: Tripped"]},{"first_word":216,"words":4,"every_ms":100,"serves_alarm":true,"serves":["Infeed: Running","Infeed: Fault","Infeed: Speed","Infeed: Current"]},{"first_word":220,"words":9,"every_ms":2000,"serves_alarm":false,"serves":["Infeed: Winding","Infeed: Run time","Rinser belt: Winding"]},{"first_word":224,"words":4,"every_ms":250,"serves_alarm":true,"serves":["Rinser belt: Running","Rinser belt: Fault","Rinser belt: Speed","Rinser belt: Current"]},{"first_word":230,"words":2,"every_ms":10000,"serves_alarm":false,"serves":["Rinser belt: Run time"]},{"first_word":232,"words":25,"every_ms":500,"serves_alarm":true,"serves":["Labeller belt: Running","Labeller belt: Fault","Labeller belt: Speed","Labeller belt: Current","Labeller belt: Winding","Labeller belt: Run time","Buffer table: Running","Buffer table: Fault","Buffer table: Speed","Buffer table: Current","Buffer table: Winding","Buffer table: Run time","Packer belt: Running","Packer belt: Fault","Packer belt: Speed","Packer belt: Current","Packer belt: Winding","Packer belt: Run time","Spray pump: Tripped"]}]},{"screen_id":300,"screen":"Pasteurizer","load":"41.6%","verdict":"fresh","requests":[{"first_word":0,"words":3,"every_ms":1000,"serves_alarm":true,"serves":["Emergency stop pressed","Guard door open","Air pressure low"]},{"first_word":200,"words":25,"every_ms":1000,"serves_alarm":true,"serves":["Filler drive: Fault","Capper: Tripped","Infeed: Fault","Rinser belt: Fault"]},{"first_word":232,"words":28,"every_ms":1000,"serves_alarm":true,"serves":["Labeller belt: Fault","Buffer table: Fault","Packer belt: Fault","Spray pump: Running","Spray pump: Tripped","Spray pump: Current"]},{"first_word":400,"words":6,"every_ms":500,"serves_alarm":false,"serves":["Heating zone","Holding zone","Cooling zone"]},{"first_word":408,"words":1,"every_ms":2000,"serves_alarm":false,"serves":["Hot water"]},{"first_word":416,"words":2,"every_ms":250,"serves_alarm":false,"serves":["Steam pressure"]},{"first_word":420,"words":4,"every_ms":10000,"serves_alarm":false,"serves":["Energy used"]}]}],"layout":{"name":"Bottling line 3","controller":{"size_limit":32,"forbidden":[{"first":16,"last":63,"reason":"Safety processor"},{"first":116,"last":119,"reason":"Reading clears the counters"},{"first":412,"last":415,"reason":"Recipe being loaded"}]},"link":{"speed":"b9600","delay_ms":10},"alarm_rate":"s1","alarms":[{"id":1,"message":"Emergency stop pressed","address":0,"bit":0},{"id":2,"message":"Guard door open","address":0,"bit":1},{"id":3,"message":"Air pressure low","address":2,"bit":0}],"blocks":[{"id":10,"name":"Variable drive","parts":[{"id":11,"name":"Running","offset":0,"role":{"state":0}},{"id":12,"name":"Fault","offset":0,"role":{"alarm":1}},{"id":13,"name":"Speed","offset":1,"role":{"number":{"format":"int16","low":0,"high":1500,"unit":"rpm"}}},{"id":14,"name":"Current","offset":2,"role":{"number":{"format":"float32","low":0,"high":16,"unit":"A"}}},{"id":15,"name":"Winding","offset":4,"role":{"number":{"format":"int16","low":0,"high":120,"unit":"°C"}},"rate":"s2"},{"id":16,"name":"Run time","offset":6,"role":{"number":{"format":"int32","low":0,"high":9000,"unit":"h"}},"rate":"s10"}]},{"id":20,"name":"Direct starter","parts":[{"id":21,"name":"Running","offset":0,"role":{"state":0}},{"id":22,"name":"Tripped","offset":0,"role":{"alarm":1}},{"id":23,"name":"Current","offset":2,"role":{"number":{"format":"float32","low":0,"high":10,"unit":"A"}}}]}],"screens":[{"id":100,"name":"Filler","widgets":[{"id":101,"name":"Buffer tank","frame":{"x":0,"y":0,"width":8,"height":16},"address":100,"rate":"s2","content":{"type":"meter","style":"tank","quantity":{"format":"float32","low":0,"high":5000,"unit":"l"}}},{"id":102,"name":"Fill pressure","frame":{"x":8,"y":0,"width":12,"height":11},"address":102,"rate":"ms250","content":{"type":"meter","style":"gauge","quantity":{"format":"float32","low":0,"high":6,"unit":"bar"}}},{"id":103,"name":"Line speed","frame":{"x":20,"y":0,"width":12,"height":11},"address":104,"rate":"ms250","content":{"type":"meter","style":"gauge","quantity":{"format":"int16","low":0,"high":400,"unit":"/min"}}},{"id":104,"name":"Bottles today","frame":{"x":8,"y":11,"width":12,"height":5},"address":110,"rate":"s2","content":{"type":"meter","style":"readout","quantity":{"format":"int32","low":0,"high":200000,"unit":""}}},{"id":105,"name":"Rejects","frame":{"x":20,"y":11,"width":12,"height":5},"address":112,"rate":"s2","content":{"type":"meter","style":"readout","quantity":{"format":"int32","low":0,"high":900,"unit":""}}},{"id":106,"name":"Product temperature","frame":{"x":0,"y":16,"width":20,"height":10},"address":106,"rate":"s1","content":{"type":"meter","style":"trend","quantity":{"format":"float32","low":0,"high":20,"unit":"°C"}}},{"id":107,"name":"Filler drive","frame":{"x":32,"y":0,"width":16,"height":11},"address":200,"rate":"ms500","content":{"type":"motor","block_id":10}},{"id":108,"name":"Capper","frame":{"x":32,"y":11,"width":16,"height":7},"address":208,"rate":"s1","content":{"type":"motor","block_id":20}},{"id":109,"name":"Automatic","frame":{"x":32,"y":18,"width":8,"height":4},"address":120,"rate":"s1","content":{"type":"lamp","bit":0,"color":"green"}},{"id":110,"name":"CO₂ valve","frame":{"x":40,"y":18,"width":8,"height":4},"address":120,"rate":"s1","content":{"type":"lamp","bit":1,"color":"blue"}},{"id":111,"name":"Caps low","frame":{"x":32,"y":22,"width":8,"height":4},"address":120,"rate":"s1","content":{"type":"lamp","bit":2,"color":"amber"}},{"id":112,"name":"Rinser","frame":{"x":40,"y":22,"width":8,"height":4},"address":121,"rate":"s1","content":{"type":"lamp","bit":0,"color":"blue"}}]},{"id":200,"name":"Conveyors","widgets":[{"id":201,"name":"Infeed","frame":{"x":0,"y":0,"width":16,"height":11},"address":216,"rate":"ms100","content":{"type":"motor","block_id":10}},{"id":202,"name":"Rinser belt","frame":{"x":16,"y":0,"width":16,"height":11},"address":224,"rate":"ms250","content":{"type":"motor","block_id":10}},{"id":203,"name":"Labeller belt","frame":{"x":32,"y":0,"width":16,"height":11},"address":232,"rate":"ms500","content":{"type":"motor","block_id":10}},{"id":204,"name":"Buffer table","frame":{"x":0,"y":11,"width":16,"height":11},"address":240,"rate":"ms500","content":{"type":"motor","block_id":10}},{"id":205,"name":"Packer belt","frame":{"x":16,"y":11,"width":16,"height":11},"address":248,"rate":"ms500","content":{"type":"motor","block_id":10}},{"id":206,"name":"Belt tension","frame":{"x":32,"y":11,"width":16,"height":11},"address":140,"rate":"ms100","content":{"type":"meter","style":"gauge","quantity":{"format":"float32","low":0,"high":800,"unit":"N"}}},{"id":207,"name":"Bottles at infeed","frame":{"x":0,"y":22,"width":16,"height":4},"address":121,"rate":"ms250","content":{"type":"lamp","bit":1,"color":"green"}},{"id":208,"name":"Table nearly full","frame":{"x":16,"y":22,"width":16,"height":4},"address":121,"rate":"s1","content":{"type":"lamp","bit":2,"color":"amber"}}]},{"id":300,"name":"Pasteurizer","widgets":[{"id":301,"name":"Heating zone","frame":{"x":0,"y":0,"width":26,"height":9},"address":400,"rate":"ms500","content":{"type":"meter","style":"trend","quantity":{"format":"float32","low":0,"high":100,"unit":"°C"}}},{"id":302,"name":"Holding zone","frame":{"x":0,"y":9,"width":26,"height":9},"address":402,"rate":"ms500","content":{"type":"meter","style":"trend","quantity":{"format":"float32","low":0,"high":100,"unit":"°C"}}},{"id":303,"name":"Cooling zone","frame":{"x":0,"y":18,"width":26,"height":8},"address":404,"rate":"ms500","content":{"type":"meter","style":"trend","quantity":{"format":"float32","low":0,"high":40,"unit":"°C"}}},{"id":304,"name":"Hot water","frame":{"x":26,"y":0,"width":8,"height":18},"address":408,"rate":"s2","content":{"type":"meter","style":"tank","quantity":{"format":"int16","low":0,"high":100,"unit":"%"}}},{"id":305,"name":"Steam pressure","frame":{"x":34,"y":0,"width":14,"height":11},"address":416,"rate":"ms250","content":{"type":"meter","style":"gauge","quantity":{"format":"float32","low":0,"high":10,"unit":"bar"}}},{"id":306,"name":"Spray pump","frame":{"x":34,"y":11,"width":14,"height":7},"address":256,"rate":"s1","content":{"type":"motor","block_id":20}},{"id":307,"name":"Energy used","frame":{"x":26,"y":18,"width":14,"height":5},"address":420,"rate":"s10","content":{"type":"meter","style":"readout","quantity":{"format":"float64","low":0,"high":9000,"unit":"kWh"}}}]}]}}
