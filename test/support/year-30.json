{"seed":5,"grove":{"plots":[{"variety":{"number":12,"nature":{"sex":"female","sweetness":7,"bounty":5,"timing":"late","hue":"black","is_hardy":false}},"is_known":true,"age":19,"years_to_go":0,"times_flowered":11,"is_watered":true,"thirst":0,"offshoots":0,"offshoots_cut":0,"bloom":{"flowering":30}},{"variety":{"number":4,"nature":{"sex":"female","sweetness":3,"bounty":5,"timing":"early","hue":"plum","is_hardy":false}},"is_known":true,"age":34,"years_to_go":0,"times_flowered":28,"is_watered":true,"thirst":0,"offshoots":0,"offshoots_cut":0,"bloom":{"flowering":30}},{"variety":{"number":20,"nature":{"sex":"male","sweetness":7,"bounty":4,"timing":"late","hue":"amber","is_hardy":false}},"is_known":true,"age":8,"years_to_go":0,"times_flowered":1,"is_watered":true,"thirst":0,"offshoots":0,"offshoots_cut":0,"bloom":{"flowering":30}},{"variety":{"number":25,"nature":{"sex":"male","sweetness":6,"bounty":5,"timing":"late","hue":"amber","is_hardy":false}},"is_known":false,"age":3,"years_to_go":5,"times_flowered":0,"is_watered":true,"thirst":0,"offshoots":0,"offshoots_cut":0,"bloom":"resting"},{"variety":{"number":21,"nature":{"sex":"male","sweetness":7,"bounty":3,"timing":"middle","hue":"amber","is_hardy":false}},"is_known":true,"age":8,"years_to_go":0,"times_flowered":1,"is_watered":true,"thirst":0,"offshoots":0,"offshoots_cut":0,"bloom":"spent"},{"variety":{"number":22,"nature":{"sex":"female","sweetness":5,"bounty":4,"timing":"late","hue":"amber","is_hardy":false}},"is_known":true,"age":8,"years_to_go":0,"times_flowered":1,"is_watered":true,"thirst":0,"offshoots":0,"offshoots_cut":0,"bloom":{"flowering":30}},{"variety":{"number":14,"nature":{"sex":"female","sweetness":6,"bounty":3,"timing":"middle","hue":"red","is_hardy":false}},"is_known":true,"age":18,"years_to_go":0,"times_flowered":10,"is_watered":true,"thirst":0,"offshoots":0,"offshoots_cut":0,"bloom":{"flowering":30}},{"variety":{"number":23,"nature":{"sex":"male","sweetness":7,"bounty":3,"timing":"late","hue":"amber","is_hardy":false}},"is_known":true,"age":8,"years_to_go":0,"times_flowered":1,"is_watered":true,"thirst":0,"offshoots":0,"offshoots_cut":0,"bloom":{"flowering":30}},{"variety":{"number":10,"nature":{"sex":"female","sweetness":4,"bounty":4,"timing":"late","hue":"amber","is_hardy":false}},"is_known":true,"age":22,"years_to_go":0,"times_flowered":16,"is_watered":true,"thirst":0,"offshoots":0,"offshoots_cut":1,"bloom":{"flowering":30}},{"variety":{"number":19,"nature":{"sex":"female","sweetness":3,"bounty":5,"timing":"late","hue":"amber","is_hardy":false}},"is_known":true,"age":10,"years_to_go":0,"times_flowered":4,"is_watered":true,"thirst":0,"offshoots":2,"offshoots_cut":0,"bloom":{"flowering":30}},{"variety":{"number":15,"nature":{"sex":"male","sweetness":7,"bounty":3,"timing":"middle","hue":"amber","is_hardy":false}},"is_known":true,"age":18,"years_to_go":0,"times_flowered":10,"is_watered":true,"thirst":0,"offshoots":0,"offshoots_cut":0,"bloom":{"flowering":30}},{"variety":{"number":17,"nature":{"sex":"male","sweetness":7,"bounty":5,"timing":"late","hue":"black","is_hardy":false}},"is_known":true,"age":17,"years_to_go":0,"times_flowered":10,"is_watered":true,"thirst":0,"offshoots":0,"offshoots_cut":0,"bloom":{"flowering":30}},{"variety":{"number":24,"nature":{"sex":"male","sweetness":7,"bounty":3,"timing":"middle","hue":"black","is_hardy":false}},"is_known":false,"age":5,"years_to_go":3,"times_flowered":0,"is_watered":true,"thirst":0,"offshoots":0,"offshoots_cut":0,"bloom":"resting"},null],"seedlings_sown":25},"book":{"entries":[{"number":1,"sown":-30,"variety":{"number":1,"nature":{"sex":"female","sweetness":5,"bounty":4,"timing":"middle","hue":"gold","is_hardy":false}},"name":"Old Honey"},{"number":2,"sown":-12,"variety":{"number":2,"nature":{"sex":"male","sweetness":2,"bounty":4,"timing":"middle","hue":"red","is_hardy":false}},"name":"The Watchman"},{"number":3,"sown":-8,"variety":{"number":3,"nature":{"sex":"female","sweetness":3,"bounty":4,"timing":"late","hue":"red","is_hardy":false}},"name":"Red Finger"},{"number":4,"sown":-4,"variety":{"number":4,"nature":{"sex":"female","sweetness":3,"bounty":5,"timing":"early","hue":"plum","is_hardy":false}},"name":"Dusk Secret"},{"number":5,"sown":-2,"variety":{"number":5,"nature":{"sex":"male","sweetness":4,"bounty":4,"timing":"late","hue":"red","is_hardy":true}},"name":"Dustbeard"},{"number":6,"seed":"caravan","sown":2,"variety":{"number":6,"nature":{"sex":"male","sweetness":4,"bounty":4,"timing":"late","hue":"amber","is_hardy":false}},"name":"Wind’s Friend"},{"number":7,"seed":"caravan","sown":3,"variety":{"number":7,"nature":{"sex":"male","sweetness":6,"bounty":4,"timing":"late","hue":"black","is_hardy":false}},"name":"The Piper"},{"number":8,"seed":"caravan","sown":5,"variety":{"number":8,"nature":{"sex":"male","sweetness":2,"bounty":5,"timing":"late","hue":"plum","is_hardy":false}}},{"number":9,"seed":"caravan","sown":5,"variety":{"number":9,"nature":{"sex":"male","sweetness":5,"bounty":5,"timing":"late","hue":"black","is_hardy":false}},"name":"The Sentinel"},{"number":10,"seed":"caravan","sown":8,"variety":{"number":10,"nature":{"sex":"female","sweetness":4,"bounty":4,"timing":"late","hue":"amber","is_hardy":false}},"name":"Amber Pearl"},{"number":11,"seed":"caravan","sown":10,"variety":{"number":11,"nature":{"sex":"male","sweetness":3,"bounty":3,"timing":"late","hue":"amber","is_hardy":false}}},{"number":12,"seed":{"bred":{"mother":{"number":1,"nature":{"sex":"female","sweetness":5,"bounty":4,"timing":"middle","hue":"gold","is_hardy":false}},"father":{"number":7,"nature":{"sex":"male","sweetness":6,"bounty":4,"timing":"late","hue":"black","is_hardy":false}}}},"sown":11,"variety":{"number":12,"nature":{"sex":"female","sweetness":7,"bounty":5,"timing":"late","hue":"black","is_hardy":false}},"name":"Midnight Tear"},{"number":13,"seed":{"bred":{"mother":{"number":1,"nature":{"sex":"female","sweetness":5,"bounty":4,"timing":"middle","hue":"gold","is_hardy":false}},"father":{"number":7,"nature":{"sex":"male","sweetness":6,"bounty":4,"timing":"late","hue":"black","is_hardy":false}}}},"sown":11,"variety":{"number":13,"nature":{"sex":"male","sweetness":5,"bounty":3,"timing":"middle","hue":"gold","is_hardy":false}},"name":"Tall Yusuf"},{"number":14,"seed":{"bred":{"mother":{"number":1,"nature":{"sex":"female","sweetness":5,"bounty":4,"timing":"middle","hue":"gold","is_hardy":false}},"father":{"number":7,"nature":{"sex":"male","sweetness":6,"bounty":4,"timing":"late","hue":"black","is_hardy":false}}}},"sown":12,"variety":{"number":14,"nature":{"sex":"female","sweetness":6,"bounty":3,"timing":"middle","hue":"red","is_hardy":false}},"name":"Ember Lantern"},{"number":15,"seed":{"bred":{"mother":{"number":1,"nature":{"sex":"female","sweetness":5,"bounty":4,"timing":"middle","hue":"gold","is_hardy":false}},"father":{"number":7,"nature":{"sex":"male","sweetness":6,"bounty":4,"timing":"late","hue":"black","is_hardy":false}}}},"sown":12,"variety":{"number":15,"nature":{"sex":"male","sweetness":7,"bounty":3,"timing":"middle","hue":"amber","is_hardy":false}},"name":"The Miller"},{"number":16,"seed":{"bred":{"mother":{"number":1,"nature":{"sex":"female","sweetness":5,"bounty":4,"timing":"middle","hue":"gold","is_hardy":false}},"father":{"number":7,"nature":{"sex":"male","sweetness":6,"bounty":4,"timing":"late","hue":"black","is_hardy":false}}}},"sown":13,"variety":{"number":16,"nature":{"sex":"male","sweetness":5,"bounty":3,"timing":"middle","hue":"plum","is_hardy":false}},"name":"Lamplighter"},{"number":17,"seed":{"bred":{"mother":{"number":1,"nature":{"sex":"female","sweetness":5,"bounty":4,"timing":"middle","hue":"gold","is_hardy":false}},"father":{"number":7,"nature":{"sex":"male","sweetness":6,"bounty":4,"timing":"late","hue":"black","is_hardy":false}}}},"sown":13,"variety":{"number":17,"nature":{"sex":"male","sweetness":7,"bounty":5,"timing":"late","hue":"black","is_hardy":false}},"name":"The Uncle"},{"number":18,"seed":{"bred":{"mother":{"number":10,"nature":{"sex":"female","sweetness":4,"bounty":4,"timing":"late","hue":"amber","is_hardy":false}},"father":{"number":7,"nature":{"sex":"male","sweetness":6,"bounty":4,"timing":"late","hue":"black","is_hardy":false}}}},"sown":19,"variety":{"number":18,"nature":{"sex":"male","sweetness":4,"bounty":3,"timing":"late","hue":"amber","is_hardy":false}},"name":"The Drover"},{"number":19,"seed":{"bred":{"mother":{"number":10,"nature":{"sex":"female","sweetness":4,"bounty":4,"timing":"late","hue":"amber","is_hardy":false}},"father":{"number":7,"nature":{"sex":"male","sweetness":6,"bounty":4,"timing":"late","hue":"black","is_hardy":false}}}},"sown":20,"variety":{"number":19,"nature":{"sex":"female","sweetness":3,"bounty":5,"timing":"late","hue":"amber","is_hardy":false}},"name":"Amber Thumb"},{"number":20,"seed":{"bred":{"mother":{"number":12,"nature":{"sex":"female","sweetness":7,"bounty":5,"timing":"late","hue":"black","is_hardy":false}},"father":{"number":15,"nature":{"sex":"male","sweetness":7,"bounty":3,"timing":"middle","hue":"amber","is_hardy":false}}}},"sown":22,"variety":{"number":20,"nature":{"sex":"male","sweetness":7,"bounty":4,"timing":"late","hue":"amber","is_hardy":false}}},{"number":21,"seed":{"bred":{"mother":{"number":12,"nature":{"sex":"female","sweetness":7,"bounty":5,"timing":"late","hue":"black","is_hardy":false}},"father":{"number":15,"nature":{"sex":"male","sweetness":7,"bounty":3,"timing":"middle","hue":"amber","is_hardy":false}}}},"sown":22,"variety":{"number":21,"nature":{"sex":"male","sweetness":7,"bounty":3,"timing":"middle","hue":"amber","is_hardy":false}}},{"number":22,"seed":{"bred":{"mother":{"number":12,"nature":{"sex":"female","sweetness":7,"bounty":5,"timing":"late","hue":"black","is_hardy":false}},"father":{"number":15,"nature":{"sex":"male","sweetness":7,"bounty":3,"timing":"middle","hue":"amber","is_hardy":false}}}},"sown":22,"variety":{"number":22,"nature":{"sex":"female","sweetness":5,"bounty":4,"timing":"late","hue":"amber","is_hardy":false}}},{"number":23,"seed":{"bred":{"mother":{"number":12,"nature":{"sex":"female","sweetness":7,"bounty":5,"timing":"late","hue":"black","is_hardy":false}},"father":{"number":15,"nature":{"sex":"male","sweetness":7,"bounty":3,"timing":"middle","hue":"amber","is_hardy":false}}}},"sown":22,"variety":{"number":23,"nature":{"sex":"male","sweetness":7,"bounty":3,"timing":"late","hue":"amber","is_hardy":false}}},{"number":24,"seed":{"bred":{"mother":{"number":12,"nature":{"sex":"female","sweetness":7,"bounty":5,"timing":"late","hue":"black","is_hardy":false}},"father":{"number":15,"nature":{"sex":"male","sweetness":7,"bounty":3,"timing":"middle","hue":"amber","is_hardy":false}}}},"sown":25},{"number":25,"seed":{"bred":{"mother":{"number":12,"nature":{"sex":"female","sweetness":7,"bounty":5,"timing":"late","hue":"black","is_hardy":false}},"father":{"number":15,"nature":{"sex":"male","sweetness":7,"bounty":3,"timing":"middle","hue":"amber","is_hardy":false}}}},"sown":27}]},"chronicle":[{"year":2,"event":{"sprouted":3}},{"year":2,"event":{"gave":[3,"two_wells"]}},{"year":3,"event":{"flowered":4}},{"year":4,"event":{"sprouted":4}},{"year":4,"event":{"sprouted":3}},{"year":5,"event":{"flowered":5}},{"year":6,"event":{"sprouted":4}},{"year":6,"event":{"sprouted":5}},{"year":8,"event":{"sprouted":4}},{"year":8,"event":{"sprouted":5}},{"year":9,"event":{"gave":[5,"salt_gate"]}},{"year":9,"event":{"flowered":6}},{"year":10,"event":{"sprouted":6}},{"year":10,"event":{"sprouted":5}},{"year":10,"event":{"felled":2}},{"year":10,"event":{"lost":2}},{"year":10,"event":{"flowered":7}},{"year":11,"event":{"sprouted":7}},{"year":11,"event":{"felled":6}},{"year":11,"event":{"lost":6}},{"year":12,"event":{"fell_of_age":1}},{"year":12,"event":{"lost":1}},{"year":12,"event":{"flowered":8}},{"year":12,"event":{"flowered":9}},{"year":13,"event":{"sprouted":7}},{"year":13,"event":{"sprouted":8}},{"year":13,"event":{"sprouted":9}},{"year":13,"event":{"felled":5}},{"year":13,"event":{"felled":8}},{"year":15,"event":{"sprouted":7}},{"year":15,"event":{"sprouted":9}},{"year":15,"event":{"flowered":10}},{"year":16,"event":{"sprouted":10}},{"year":16,"event":{"gave":[10,"tamarisk"]}},{"year":17,"event":{"sprouted":9}},{"year":18,"event":{"sprouted":10}},{"year":18,"event":{"flowered":11}},{"year":19,"event":{"felled":11}},{"year":19,"event":{"flowered":13}},{"year":20,"event":{"sprouted":10}},{"year":20,"event":{"felled":13}},{"year":20,"event":{"lost":13}},{"year":20,"event":{"flowered":12}},{"year":21,"event":{"sprouted":12}},{"year":21,"event":{"felled":3}},{"year":21,"event":{"flowered":16}},{"year":21,"event":{"flowered":14}},{"year":21,"event":{"flowered":15}},{"year":21,"event":{"flowered":17}},{"year":22,"event":{"sprouted":14}},{"year":22,"event":{"sprouted":15}},{"year":22,"event":{"felled":7}},{"year":22,"event":{"lost":7}},{"year":22,"event":{"felled":16}},{"year":22,"event":{"lost":16}},{"year":22,"event":{"felled":9}},{"year":22,"event":{"lost":9}},{"year":23,"event":{"sprouted":12}},{"year":23,"event":{"sprouted":17}},{"year":24,"event":{"sprouted":14}},{"year":24,"event":{"sprouted":15}},{"year":25,"event":{"sprouted":12}},{"year":25,"event":{"sprouted":17}},{"year":26,"event":{"sprouted":14}},{"year":26,"event":{"sprouted":15}},{"year":26,"event":{"flowered":18}},{"year":27,"event":{"sprouted":18}},{"year":27,"event":{"sprouted":17}},{"year":27,"event":{"felled":18}},{"year":27,"event":{"lost":18}},{"year":27,"event":{"flowered":19}},{"year":28,"event":{"sprouted":19}},{"year":30,"event":{"sprouted":19}},{"year":30,"event":{"flowered":20}},{"year":30,"event":{"flowered":21}},{"year":30,"event":{"flowered":22}},{"year":30,"event":{"flowered":23}}],"year":30,"season":"spring","week":2,"climbs_made":1,"pouches":[{"pollen":{"father":{"number":21,"nature":{"sex":"male","sweetness":7,"bounty":3,"timing":"middle","hue":"amber","is_hardy":false}},"gathered":{"year":30,"week":2}},"pinches":3}],"pickings":[],"stones":[{"cross":{"mother":{"number":12,"nature":{"sex":"female","sweetness":7,"bounty":5,"timing":"late","hue":"black","is_hardy":false}},"father":{"number":15,"nature":{"sex":"male","sweetness":7,"bounty":3,"timing":"middle","hue":"amber","is_hardy":false}}},"year":29},{"cross":{"mother":{"number":4,"nature":{"sex":"female","sweetness":3,"bounty":5,"timing":"early","hue":"plum","is_hardy":false}},"father":{"number":15,"nature":{"sex":"male","sweetness":7,"bounty":3,"timing":"middle","hue":"amber","is_hardy":false}}},"year":29},{"cross":{"mother":{"number":14,"nature":{"sex":"female","sweetness":6,"bounty":3,"timing":"middle","hue":"red","is_hardy":false}},"father":{"number":15,"nature":{"sex":"male","sweetness":7,"bounty":3,"timing":"middle","hue":"amber","is_hardy":false}}},"year":29},{"cross":{"mother":{"number":10,"nature":{"sex":"female","sweetness":4,"bounty":4,"timing":"late","hue":"amber","is_hardy":false}},"father":{"number":17,"nature":{"sex":"male","sweetness":7,"bounty":5,"timing":"late","hue":"black","is_hardy":false}}},"year":29},{"cross":{"mother":{"number":19,"nature":{"sex":"female","sweetness":3,"bounty":5,"timing":"late","hue":"amber","is_hardy":false}},"father":{"number":17,"nature":{"sex":"male","sweetness":7,"bounty":5,"timing":"late","hue":"black","is_hardy":false}}},"year":29}],"gifts":[{"village":"two_wells","variety":{"number":3,"nature":{"sex":"female","sweetness":3,"bounty":4,"timing":"late","hue":"red","is_hardy":false}},"year":2},{"village":"salt_gate","variety":{"number":5,"nature":{"sex":"male","sweetness":4,"bounty":4,"timing":"late","hue":"red","is_hardy":true}},"year":9},{"village":"tamarisk","variety":{"number":10,"nature":{"sex":"female","sweetness":4,"bounty":4,"timing":"late","hue":"amber","is_hardy":false}},"year":16}],"works":{"channels":8,"ladders":1},"silver":266,"earnings":[36,36,45,51,39,39,39,39,39,24,24,12,12,12,20,28,28,28,43,61,102,110,110,110,110,110,119,125,125]}
