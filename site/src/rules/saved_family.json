{"ancestor_name":"Old Aru","originals":[
{"sound":"a","drawing":[{"knots":[{"x":700,"y":200,"is_round":false},{"x":700,"y":600,"is_round":true},{"x":500,"y":800,"is_round":true},{"x":300,"y":600,"is_round":false}]},{"knots":[{"x":500,"y":200,"is_round":false},{"x":500,"y":500,"is_round":false}]},{"knots":[{"x":300,"y":400,"is_round":false},{"x":700,"y":400,"is_round":false}]}]},
{"sound":"b","drawing":[{"knots":[{"x":300,"y":200,"is_round":false},{"x":300,"y":800,"is_round":false}]},{"knots":[{"x":300,"y":200,"is_round":false},{"x":700,"y":400,"is_round":false},{"x":300,"y":600,"is_round":false}]},{"knots":[{"x":300,"y":400,"is_round":false},{"x":700,"y":500,"is_round":false}]}]},
{"sound":"c","drawing":[{"knots":[{"x":300,"y":800,"is_round":false},{"x":600,"y":700,"is_round":true},{"x":400,"y":500,"is_round":false},{"x":700,"y":300,"is_round":true},{"x":300,"y":200,"is_round":false}]},{"knots":[{"x":400,"y":500,"is_round":false},{"x":800,"y":500,"is_round":false},{"x":800,"y":200,"is_round":false}]}]},
{"sound":"d","drawing":[{"knots":[{"x":700,"y":200,"is_round":false},{"x":300,"y":500,"is_round":true},{"x":700,"y":800,"is_round":false}]},{"knots":[{"x":300,"y":500,"is_round":false},{"x":700,"y":500,"is_round":false}]},{"knots":[{"x":700,"y":200,"is_round":false},{"x":700,"y":800,"is_round":false}]}]},
{"sound":"e","drawing":[{"knots":[{"x":300,"y":800,"is_round":false},{"x":600,"y":400,"is_round":true},{"x":500,"y":200,"is_round":true},{"x":400,"y":400,"is_round":true},{"x":700,"y":800,"is_round":false}]},{"knots":[{"x":300,"y":200,"is_round":false},{"x":700,"y":200,"is_round":false}]},{"knots":[{"x":200,"y":700,"is_round":false},{"x":800,"y":700,"is_round":false}]}]},
{"sound":"f","drawing":[{"knots":[{"x":300,"y":200,"is_round":false},{"x":700,"y":200,"is_round":false},{"x":300,"y":800,"is_round":false},{"x":700,"y":800,"is_round":false}]},{"knots":[{"x":700,"y":800,"is_round":false},{"x":700,"y":600,"is_round":false}]}]},
{"sound":"g","drawing":[{"knots":[{"x":200,"y":800,"is_round":false},{"x":200,"y":200,"is_round":false},{"x":800,"y":200,"is_round":false}]},{"knots":[{"x":200,"y":800,"is_round":false},{"x":600,"y":800,"is_round":false},{"x":600,"y":500,"is_round":false}]},{"knots":[{"x":200,"y":500,"is_round":false},{"x":600,"y":600,"is_round":true},{"x":700,"y":800,"is_round":false}]}]},
{"sound":"h","drawing":[{"knots":[{"x":300,"y":200,"is_round":false},{"x":700,"y":500,"is_round":false},{"x":300,"y":800,"is_round":false}]},{"knots":[{"x":300,"y":800,"is_round":false},{"x":300,"y":600,"is_round":false}]}]},
{"sound":"i","drawing":[{"knots":[{"x":500,"y":200,"is_round":false},{"x":800,"y":800,"is_round":false},{"x":200,"y":800,"is_round":false},{"x":500,"y":200,"is_round":false}]},{"knots":[{"x":500,"y":200,"is_round":false},{"x":500,"y":800,"is_round":false}]},{"knots":[{"x":200,"y":500,"is_round":false},{"x":800,"y":500,"is_round":false}]}]},
{"sound":"j","drawing":[{"knots":[{"x":800,"y":200,"is_round":false},{"x":500,"y":500,"is_round":true},{"x":200,"y":200,"is_round":false}]},{"knots":[{"x":500,"y":200,"is_round":false},{"x":500,"y":800,"is_round":false}]},{"knots":[{"x":500,"y":500,"is_round":false},{"x":500,"y":800,"is_round":false}]},{"knots":[{"x":700,"y":800,"is_round":false},{"x":300,"y":800,"is_round":false}]}]},
{"sound":"k","drawing":[{"knots":[{"x":200,"y":200,"is_round":false},{"x":200,"y":800,"is_round":false},{"x":800,"y":800,"is_round":false}]},{"knots":[{"x":200,"y":500,"is_round":false},{"x":600,"y":400,"is_round":true},{"x":700,"y":200,"is_round":false}]}]},
{"sound":"l","drawing":[{"knots":[{"x":300,"y":200,"is_round":false},{"x":600,"y":600,"is_round":true},{"x":500,"y":800,"is_round":true},{"x":400,"y":600,"is_round":true},{"x":700,"y":200,"is_round":false}]},{"knots":[{"x":300,"y":800,"is_round":false},{"x":700,"y":800,"is_round":false}]},{"knots":[{"x":300,"y":200,"is_round":false},{"x":200,"y":400,"is_round":false}]}]},
{"sound":"m","drawing":[{"knots":[{"x":800,"y":200,"is_round":false},{"x":700,"y":500,"is_round":false},{"x":500,"y":200,"is_round":false},{"x":300,"y":500,"is_round":false},{"x":200,"y":200,"is_round":false}]},{"knots":[{"x":500,"y":200,"is_round":false},{"x":500,"y":800,"is_round":false}]}]},
{"sound":"n","drawing":[{"knots":[{"x":700,"y":800,"is_round":false},{"x":700,"y":200,"is_round":false}]},{"knots":[{"x":700,"y":500,"is_round":false},{"x":300,"y":200,"is_round":false}]},{"knots":[{"x":700,"y":800,"is_round":false},{"x":300,"y":600,"is_round":false},{"x":700,"y":400,"is_round":false}]}]},
{"sound":"o","drawing":[{"knots":[{"x":800,"y":800,"is_round":false},{"x":800,"y":500,"is_round":true},{"x":600,"y":400,"is_round":true},{"x":500,"y":600,"is_round":false},{"x":400,"y":400,"is_round":true},{"x":200,"y":500,"is_round":true},{"x":200,"y":800,"is_round":false}]},{"knots":[{"x":500,"y":200,"is_round":false},{"x":500,"y":600,"is_round":false}]},{"knots":[{"x":500,"y":600,"is_round":false},{"x":500,"y":800,"is_round":false}]}]},
{"sound":"p","drawing":[{"knots":[{"x":700,"y":800,"is_round":false},{"x":700,"y":200,"is_round":false}]},{"knots":[{"x":300,"y":800,"is_round":false},{"x":300,"y":200,"is_round":false}]},{"knots":[{"x":700,"y":700,"is_round":false},{"x":300,"y":700,"is_round":false}]},{"knots":[{"x":700,"y":400,"is_round":false},{"x":300,"y":400,"is_round":false}]}]},
{"sound":"q","drawing":[{"knots":[{"x":800,"y":800,"is_round":false},{"x":700,"y":500,"is_round":false},{"x":500,"y":800,"is_round":false},{"x":300,"y":500,"is_round":false},{"x":200,"y":800,"is_round":false}]},{"knots":[{"x":700,"y":500,"is_round":false},{"x":700,"y":200,"is_round":false},{"x":400,"y":200,"is_round":false}]},{"knots":[{"x":700,"y":300,"is_round":false},{"x":300,"y":300,"is_round":false}]}]},
{"sound":"r","drawing":[{"knots":[{"x":500,"y":500,"is_round":false},{"x":400,"y":600,"is_round":true},{"x":600,"y":800,"is_round":true},{"x":800,"y":500,"is_round":true},{"x":500,"y":200,"is_round":true},{"x":200,"y":400,"is_round":true},{"x":200,"y":800,"is_round":false}]},{"knots":[{"x":200,"y":800,"is_round":false},{"x":400,"y":800,"is_round":false}]},{"knots":[{"x":800,"y":200,"is_round":false},{"x":200,"y":200,"is_round":false}]}]},
{"sound":"s","drawing":[{"knots":[{"x":700,"y":200,"is_round":false},{"x":300,"y":800,"is_round":false}]},{"knots":[{"x":300,"y":200,"is_round":false},{"x":700,"y":800,"is_round":false}]},{"knots":[{"x":700,"y":200,"is_round":false},{"x":300,"y":200,"is_round":false}]},{"knots":[{"x":800,"y":500,"is_round":false},{"x":200,"y":500,"is_round":false}]}]},
{"sound":"t","drawing":[{"knots":[{"x":500,"y":800,"is_round":false},{"x":200,"y":200,"is_round":false},{"x":800,"y":200,"is_round":false},{"x":500,"y":800,"is_round":false}]},{"knots":[{"x":800,"y":500,"is_round":false},{"x":200,"y":500,"is_round":false}]},{"knots":[{"x":500,"y":800,"is_round":false},{"x":500,"y":200,"is_round":false}]}]},
{"sound":"u","drawing":[{"knots":[{"x":200,"y":200,"is_round":false},{"x":200,"y":500,"is_round":true},{"x":400,"y":600,"is_round":true},{"x":500,"y":400,"is_round":false},{"x":600,"y":600,"is_round":true},{"x":800,"y":500,"is_round":true},{"x":800,"y":200,"is_round":false}]},{"knots":[{"x":500,"y":400,"is_round":false},{"x":500,"y":200,"is_round":false}]},{"knots":[{"x":300,"y":800,"is_round":false},{"x":700,"y":800,"is_round":false}]}]},
{"sound":"v","drawing":[{"knots":[{"x":500,"y":200,"is_round":false},{"x":700,"y":400,"is_round":false},{"x":500,"y":600,"is_round":false},{"x":300,"y":400,"is_round":false},{"x":500,"y":200,"is_round":false}]},{"knots":[{"x":300,"y":800,"is_round":false},{"x":700,"y":800,"is_round":false}]},{"knots":[{"x":500,"y":600,"is_round":false},{"x":500,"y":800,"is_round":false}]}]},
{"sound":"w","drawing":[{"knots":[{"x":500,"y":800,"is_round":false},{"x":500,"y":200,"is_round":false}]},{"knots":[{"x":700,"y":200,"is_round":false},{"x":500,"y":400,"is_round":false},{"x":300,"y":200,"is_round":false}]},{"knots":[{"x":700,"y":500,"is_round":false},{"x":300,"y":500,"is_round":false}]}]},
{"sound":"x","drawing":[{"knots":[{"x":800,"y":200,"is_round":false},{"x":200,"y":200,"is_round":false}]},{"knots":[{"x":500,"y":200,"is_round":false},{"x":500,"y":800,"is_round":false}]},{"knots":[{"x":200,"y":200,"is_round":false},{"x":200,"y":500,"is_round":false}]}]},
{"sound":"y","drawing":[{"knots":[{"x":300,"y":200,"is_round":false},{"x":300,"y":800,"is_round":false}]},{"knots":[{"x":700,"y":200,"is_round":false},{"x":700,"y":800,"is_round":false}]},{"knots":[{"x":300,"y":300,"is_round":false},{"x":700,"y":300,"is_round":false}]},{"knots":[{"x":300,"y":600,"is_round":false},{"x":700,"y":600,"is_round":false}]},{"knots":[{"x":300,"y":200,"is_round":false},{"x":500,"y":500,"is_round":false},{"x":700,"y":200,"is_round":false}]}]},
{"sound":"z","drawing":[{"knots":[{"x":300,"y":200,"is_round":false},{"x":300,"y":800,"is_round":false}]},{"knots":[{"x":300,"y":200,"is_round":false},{"x":700,"y":400,"is_round":true},{"x":300,"y":600,"is_round":false}]}]},
{"sound":"th","drawing":[{"knots":[{"x":300,"y":200,"is_round":false},{"x":300,"y":800,"is_round":false}]},{"knots":[{"x":300,"y":200,"is_round":false},{"x":700,"y":400,"is_round":true},{"x":300,"y":600,"is_round":false}]}]},
{"sound":"sh","drawing":[{"knots":[{"x":300,"y":200,"is_round":false},{"x":300,"y":800,"is_round":false}]},{"knots":[{"x":300,"y":200,"is_round":false},{"x":700,"y":400,"is_round":true},{"x":300,"y":600,"is_round":false}]}]},
{"sound":"ng","drawing":[{"knots":[{"x":300,"y":200,"is_round":false},{"x":300,"y":800,"is_round":false}]},{"knots":[{"x":300,"y":200,"is_round":false},{"x":700,"y":400,"is_round":true},{"x":300,"y":600,"is_round":false}]}]},
{"sound":"ñ","drawing":[{"knots":[{"x":300,"y":200,"is_round":false},{"x":300,"y":800,"is_round":false}]},{"knots":[{"x":300,"y":200,"is_round":false},{"x":700,"y":400,"is_round":true},{"x":300,"y":600,"is_round":false}]}]},
{"sound":"ö","drawing":[{"knots":[{"x":300,"y":200,"is_round":false},{"x":300,"y":800,"is_round":false}]},{"knots":[{"x":300,"y":200,"is_round":false},{"x":700,"y":400,"is_round":true},{"x":300,"y":600,"is_round":false}]}]},
{"sound":"tch","drawing":[{"knots":[{"x":300,"y":200,"is_round":false},{"x":300,"y":800,"is_round":false}]},{"knots":[{"x":300,"y":200,"is_round":false},{"x":700,"y":400,"is_round":true},{"x":300,"y":600,"is_round":false}]}]},
{"sound":"ж","drawing":[{"knots":[{"x":300,"y":200,"is_round":false},{"x":300,"y":800,"is_round":false}]},{"knots":[{"x":300,"y":200,"is_round":false},{"x":700,"y":400,"is_round":true},{"x":300,"y":600,"is_round":false}]}]},
{"sound":"aa","drawing":[{"knots":[{"x":300,"y":200,"is_round":false},{"x":300,"y":800,"is_round":false}]},{"knots":[{"x":300,"y":200,"is_round":false},{"x":700,"y":400,"is_round":true},{"x":300,"y":600,"is_round":false}]}]},
{"sound":"ee","drawing":[{"knots":[{"x":300,"y":200,"is_round":false},{"x":300,"y":800,"is_round":false}]},{"knots":[{"x":300,"y":200,"is_round":false},{"x":700,"y":400,"is_round":true},{"x":300,"y":600,"is_round":false}]}]},
{"sound":"oo","drawing":[{"knots":[{"x":300,"y":200,"is_round":false},{"x":300,"y":800,"is_round":false}]},{"knots":[{"x":300,"y":200,"is_round":false},{"x":700,"y":400,"is_round":true},{"x":300,"y":600,"is_round":false}]}]},
{"sound":"🐉","drawing":[{"knots":[{"x":300,"y":200,"is_round":false},{"x":300,"y":800,"is_round":false}]},{"knots":[{"x":300,"y":200,"is_round":false},{"x":700,"y":400,"is_round":true},{"x":300,"y":600,"is_round":false}]}]},
{"sound":"'","drawing":[]},
{"sound":"1","drawing":[{"knots":[{"x":500,"y":200,"is_round":false},{"x":500,"y":800,"is_round":false}]}]},
{"sound":"-","drawing":[{"knots":[{"x":200,"y":500,"is_round":false},{"x":800,"y":500,"is_round":false}]}]},
{"sound":"&","drawing":[{"knots":[{"x":0,"y":13,"is_round":true},{"x":987,"y":0,"is_round":true},{"x":1000,"y":940,"is_round":true},{"x":21,"y":1000,"is_round":true},{"x":433,"y":507,"is_round":true}]},{"knots":[{"x":640,"y":333,"is_round":false},{"x":699,"y":341,"is_round":false}]}]}
],"branches":[
[1,{"name":"Temple Aru","parent":0,"school":{"tool":"chisel","habit":"plain","haste":25,"generations":6,"seed":0}}],
[2,{"name":"River Hand","parent":0,"school":{"tool":"brush","habit":"plain","haste":55,"generations":8,"seed":1}}],
[3,{"name":"Skarn Runes","parent":1,"school":{"tool":"knife","habit":"plain","haste":60,"generations":8,"seed":2}}],
[4,{"name":"Ledger Wedge","parent":1,"school":{"tool":"stylus","habit":"sideways","haste":45,"generations":8,"seed":3}}],
[5,{"name":"Court Veshti","parent":2,"school":{"tool":"quill","habit":"headline","haste":30,"generations":6,"seed":4}}],
[6,{"name":"Isle Round","parent":2,"school":{"tool":"needle","habit":"loops","haste":40,"generations":6,"seed":5}}],
[7,{"name":"Branch 7","parent":0,"school":{"tool":"chisel","habit":"tails","haste":100,"generations":5,"seed":0}}],
[8,{"name":"Branch 8","parent":7,"school":{"tool":"knife","habit":"baseline","haste":0,"generations":1,"seed":2654435761}}],
[9,{"name":"Branch 9","parent":8,"school":{"tool":"stylus","habit":"plain","haste":35,"generations":20,"seed":1013904226}}],
[10,{"name":"Branch 10","parent":1,"school":{"tool":"quill","habit":"sideways","haste":70,"generations":3,"seed":3668339987}}],
[11,{"name":"Branch 11","parent":10,"school":{"tool":"brush","habit":"loops","haste":90,"generations":8,"seed":2027808452}}],
[12,{"name":"Branch 12","parent":11,"school":{"tool":"needle","habit":"headline","haste":100,"generations":2,"seed":387276917}}],
[13,{"name":"Branch 13","parent":2,"school":{"tool":"chisel","habit":"leftward","haste":0,"generations":4,"seed":3041712678}}],
[14,{"name":"Branch 14","parent":13,"school":{"tool":"knife","habit":"tails","haste":35,"generations":5,"seed":1401181143}}],
[15,{"name":"Branch 15","parent":14,"school":{"tool":"stylus","habit":"baseline","haste":70,"generations":1,"seed":4055616904}}],
[16,{"name":"Branch 16","parent":3,"school":{"tool":"quill","habit":"plain","haste":90,"generations":20,"seed":2415085369}}],
[17,{"name":"Branch 17","parent":16,"school":{"tool":"brush","habit":"sideways","haste":100,"generations":3,"seed":774553834}}],
[18,{"name":"Branch 18","parent":17,"school":{"tool":"needle","habit":"loops","haste":0,"generations":8,"seed":3428989595}}],
[19,{"name":"Branch 19","parent":4,"school":{"tool":"chisel","habit":"headline","haste":35,"generations":2,"seed":1788458060}}],
[20,{"name":"Branch 20","parent":19,"school":{"tool":"knife","habit":"leftward","haste":70,"generations":4,"seed":147926525}}],
[21,{"name":"Branch 21","parent":20,"school":{"tool":"stylus","habit":"tails","haste":90,"generations":5,"seed":2802362286}}],
[22,{"name":"Branch 22","parent":5,"school":{"tool":"quill","habit":"baseline","haste":100,"generations":1,"seed":1161830751}}],
[23,{"name":"Branch 23","parent":22,"school":{"tool":"brush","habit":"plain","haste":0,"generations":20,"seed":3816266512}}],
[24,{"name":"Branch 24","parent":23,"school":{"tool":"needle","habit":"sideways","haste":35,"generations":3,"seed":2175734977}}]
],"next_id":25}
