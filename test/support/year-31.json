{"seed":4,"grove":{"plots":[{"variety":{"number":16,"nature":{"sex":"female","sweetness":6,"bounty":4,"timing":"late","hue":"gold","is_hardy":false}},"is_known":true,"age":18,"years_to_go":0,"times_flowered":10,"is_watered":true,"thirst":0,"offshoots":0,"offshoots_cut":1,"bloom":"resting"},{"variety":{"number":3,"nature":{"sex":"female","sweetness":3,"bounty":4,"timing":"late","hue":"red","is_hardy":false}},"is_known":true,"age":11,"years_to_go":0,"times_flowered":2,"is_watered":false,"thirst":1,"offshoots":1,"offshoots_cut":0,"bloom":"resting"},{"variety":{"number":21,"nature":{"sex":"male","sweetness":6,"bounty":3,"timing":"late","hue":"plum","is_hardy":false}},"is_known":false,"age":7,"years_to_go":2,"times_flowered":0,"is_watered":false,"thirst":1,"offshoots":0,"offshoots_cut":0,"bloom":"resting"},{"variety":{"number":12,"nature":{"sex":"female","sweetness":4,"bounty":3,"timing":"late","hue":"plum","is_hardy":false}},"is_known":true,"age":20,"years_to_go":0,"times_flowered":12,"is_watered":true,"thirst":0,"offshoots":0,"offshoots_cut":0,"bloom":"resting"},{"variety":{"number":8,"nature":{"sex":"male","sweetness":4,"bounty":5,"timing":"late","hue":"plum","is_hardy":false}},"is_known":true,"age":26,"years_to_go":0,"times_flowered":18,"is_watered":true,"thirst":0,"offshoots":0,"offshoots_cut":0,"bloom":"resting"},{"variety":{"number":9,"nature":{"sex":"male","sweetness":5,"bounty":4,"timing":"late","hue":"plum","is_hardy":false}},"is_known":true,"age":26,"years_to_go":0,"times_flowered":19,"is_watered":true,"thirst":0,"offshoots":0,"offshoots_cut":0,"bloom":"resting"},{"variety":{"number":14,"nature":{"sex":"female","sweetness":4,"bounty":2,"timing":"middle","hue":"gold","is_hardy":false}},"is_known":true,"age":19,"years_to_go":0,"times_flowered":12,"is_watered":true,"thirst":0,"offshoots":0,"offshoots_cut":0,"bloom":"resting"},{"variety":{"number":3,"nature":{"sex":"female","sweetness":3,"bounty":4,"timing":"late","hue":"red","is_hardy":false}},"is_known":true,"age":4,"years_to_go":4,"times_flowered":0,"is_watered":false,"thirst":1,"offshoots":0,"offshoots_cut":0,"bloom":"resting"},{"variety":{"number":10,"nature":{"sex":"female","sweetness":5,"bounty":3,"timing":"early","hue":"plum","is_hardy":false}},"is_known":true,"age":23,"years_to_go":0,"times_flowered":15,"is_watered":true,"thirst":0,"offshoots":0,"offshoots_cut":1,"bloom":"resting"},null,null,null,{"variety":{"number":19,"nature":{"sex":"female","sweetness":4,"bounty":2,"timing":"middle","hue":"gold","is_hardy":false}},"is_known":true,"age":13,"years_to_go":0,"times_flowered":3,"is_watered":false,"thirst":1,"offshoots":2,"offshoots_cut":0,"bloom":"resting"},null],"seedlings_sown":21},"book":{"entries":[{"number":1,"sown":-30,"variety":{"number":1,"nature":{"sex":"female","sweetness":5,"bounty":4,"timing":"middle","hue":"gold","is_hardy":false}},"name":"Old Honey"},{"number":2,"sown":-12,"variety":{"number":2,"nature":{"sex":"male","sweetness":2,"bounty":4,"timing":"middle","hue":"red","is_hardy":false}},"name":"The Watchman"},{"number":3,"sown":-8,"variety":{"number":3,"nature":{"sex":"female","sweetness":3,"bounty":4,"timing":"late","hue":"red","is_hardy":false}},"name":"Red Finger"},{"number":4,"sown":-4,"variety":{"number":4,"nature":{"sex":"female","sweetness":3,"bounty":5,"timing":"early","hue":"black","is_hardy":false}},"name":"Midnight Secret"},{"number":5,"sown":-2,"variety":{"number":5,"nature":{"sex":"male","sweetness":1,"bounty":3,"timing":"early","hue":"red","is_hardy":true}}},{"number":6,"seed":"caravan","sown":2,"variety":{"number":6,"nature":{"sex":"male","sweetness":2,"bounty":5,"timing":"late","hue":"black","is_hardy":false}}},{"number":7,"seed":"caravan","sown":3,"variety":{"number":7,"nature":{"sex":"male","sweetness":4,"bounty":3,"timing":"late","hue":"black","is_hardy":false}},"name":"Moth’s Lantern"},{"number":8,"seed":"caravan","sown":5,"variety":{"number":8,"nature":{"sex":"male","sweetness":4,"bounty":5,"timing":"late","hue":"plum","is_hardy":false}},"name":"Patient Hamid"},{"number":9,"seed":"caravan","sown":5,"variety":{"number":9,"nature":{"sex":"male","sweetness":5,"bounty":4,"timing":"late","hue":"plum","is_hardy":false}},"name":"Old Omar"},{"number":10,"seed":"caravan","sown":8,"variety":{"number":10,"nature":{"sex":"female","sweetness":5,"bounty":3,"timing":"early","hue":"plum","is_hardy":false}},"name":"Dusk Pearl"},{"number":11,"seed":"caravan","sown":10,"variety":{"number":11,"nature":{"sex":"male","sweetness":2,"bounty":4,"timing":"late","hue":"plum","is_hardy":false}}},{"number":12,"seed":"caravan","sown":11,"variety":{"number":12,"nature":{"sex":"female","sweetness":4,"bounty":3,"timing":"late","hue":"plum","is_hardy":false}},"name":"Violet Queen"},{"number":13,"seed":"caravan","sown":11,"variety":{"number":13,"nature":{"sex":"male","sweetness":4,"bounty":3,"timing":"late","hue":"black","is_hardy":false}},"name":"Proud Musa"},{"number":14,"seed":{"bred":{"mother":{"number":1,"nature":{"sex":"female","sweetness":5,"bounty":4,"timing":"middle","hue":"gold","is_hardy":false}},"father":{"number":7,"nature":{"sex":"male","sweetness":4,"bounty":3,"timing":"late","hue":"black","is_hardy":false}}}},"sown":12,"variety":{"number":14,"nature":{"sex":"female","sweetness":4,"bounty":2,"timing":"middle","hue":"gold","is_hardy":false}},"name":"Saffron Lantern"},{"number":15,"seed":{"bred":{"mother":{"number":1,"nature":{"sex":"female","sweetness":5,"bounty":4,"timing":"middle","hue":"gold","is_hardy":false}},"father":{"number":7,"nature":{"sex":"male","sweetness":4,"bounty":3,"timing":"late","hue":"black","is_hardy":false}}}},"sown":12,"variety":{"number":15,"nature":{"sex":"female","sweetness":3,"bounty":4,"timing":"middle","hue":"black","is_hardy":false}},"name":"Midnight Thumb"},{"number":16,"seed":{"bred":{"mother":{"number":1,"nature":{"sex":"female","sweetness":5,"bounty":4,"timing":"middle","hue":"gold","is_hardy":false}},"father":{"number":7,"nature":{"sex":"male","sweetness":4,"bounty":3,"timing":"late","hue":"black","is_hardy":false}}}},"sown":13,"variety":{"number":16,"nature":{"sex":"female","sweetness":6,"bounty":4,"timing":"late","hue":"gold","is_hardy":false}},"name":"Saffron Queen"},{"number":17,"seed":{"bred":{"mother":{"number":1,"nature":{"sex":"female","sweetness":5,"bounty":4,"timing":"middle","hue":"gold","is_hardy":false}},"father":{"number":7,"nature":{"sex":"male","sweetness":4,"bounty":3,"timing":"late","hue":"black","is_hardy":false}}}},"sown":14,"variety":{"number":17,"nature":{"sex":"female","sweetness":3,"bounty":3,"timing":"middle","hue":"gold","is_hardy":false}}},{"number":18,"seed":{"bred":{"mother":{"number":1,"nature":{"sex":"female","sweetness":5,"bounty":4,"timing":"middle","hue":"gold","is_hardy":false}},"father":{"number":7,"nature":{"sex":"male","sweetness":4,"bounty":3,"timing":"late","hue":"black","is_hardy":false}}}},"sown":18,"variety":{"number":18,"nature":{"sex":"female","sweetness":3,"bounty":4,"timing":"late","hue":"gold","is_hardy":false}},"name":"Golden Bell"},{"number":19,"seed":{"bred":{"mother":{"number":1,"nature":{"sex":"female","sweetness":5,"bounty":4,"timing":"middle","hue":"gold","is_hardy":false}},"father":{"number":7,"nature":{"sex":"male","sweetness":4,"bounty":3,"timing":"late","hue":"black","is_hardy":false}}}},"sown":18,"variety":{"number":19,"nature":{"sex":"female","sweetness":4,"bounty":2,"timing":"middle","hue":"gold","is_hardy":false}},"name":"Saffron Drop"},{"number":20,"seed":{"bred":{"mother":{"number":3,"nature":{"sex":"female","sweetness":3,"bounty":4,"timing":"late","hue":"red","is_hardy":false}},"father":{"number":9,"nature":{"sex":"male","sweetness":5,"bounty":4,"timing":"late","hue":"plum","is_hardy":false}}}},"sown":19,"variety":{"number":20,"nature":{"sex":"female","sweetness":3,"bounty":3,"timing":"late","hue":"red","is_hardy":false}}},{"number":21,"seed":{"bred":{"mother":{"number":16,"nature":{"sex":"female","sweetness":6,"bounty":4,"timing":"late","hue":"gold","is_hardy":false}},"father":{"number":9,"nature":{"sex":"male","sweetness":5,"bounty":4,"timing":"late","hue":"plum","is_hardy":false}}}},"sown":24}]},"chronicle":[{"year":2,"event":{"sprouted":3}},{"year":2,"event":{"gave":[3,"two_wells"]}},{"year":3,"event":{"flowered":4}},{"year":4,"event":{"sprouted":4}},{"year":4,"event":{"sprouted":3}},{"year":5,"event":{"flowered":5}},{"year":6,"event":{"sprouted":4}},{"year":6,"event":{"sprouted":5}},{"year":8,"event":{"sprouted":4}},{"year":8,"event":{"sprouted":5}},{"year":9,"event":{"flowered":6}},{"year":10,"event":{"sprouted":6}},{"year":10,"event":{"sprouted":5}},{"year":10,"event":{"felled":5}},{"year":10,"event":{"flowered":7}},{"year":11,"event":{"sprouted":7}},{"year":11,"event":{"gave":[7,"salt_gate"]}},{"year":11,"event":{"felled":2}},{"year":11,"event":{"lost":2}},{"year":12,"event":{"sprouted":6}},{"year":12,"event":{"fell_of_age":1}},{"year":12,"event":{"lost":1}},{"year":12,"event":{"flowered":9}},{"year":13,"event":{"sprouted":7}},{"year":13,"event":{"sprouted":9}},{"year":13,"event":{"felled":6}},{"year":13,"event":{"flowered":8}},{"year":14,"event":{"felled":7}},{"year":15,"event":{"sprouted":8}},{"year":15,"event":{"sprouted":9}},{"year":16,"event":{"flowered":10}},{"year":17,"event":{"sprouted":8}},{"year":17,"event":{"sprouted":9}},{"year":17,"event":{"felled":3}},{"year":18,"event":{"sprouted":10}},{"year":18,"event":{"gave":[10,"tamarisk"]}},{"year":18,"event":{"flowered":11}},{"year":19,"event":{"sprouted":8}},{"year":19,"event":{"felled":11}},{"year":19,"event":{"flowered":12}},{"year":19,"event":{"flowered":14}},{"year":19,"event":{"flowered":13}},{"year":19,"event":{"flowered":15}},{"year":20,"event":{"sprouted":14}},{"year":20,"event":{"sprouted":10}},{"year":20,"event":{"sprouted":15}},{"year":20,"event":{"felled":13}},{"year":20,"event":{"lost":13}},{"year":20,"event":{"felled":4}},{"year":20,"event":{"lost":4}},{"year":21,"event":{"sprouted":12}},{"year":21,"event":{"flowered":16}},{"year":22,"event":{"sprouted":14}},{"year":22,"event":{"sprouted":10}},{"year":22,"event":{"sprouted":15}},{"year":22,"event":{"felled":15}},{"year":22,"event":{"lost":15}},{"year":22,"event":{"flowered":17}},{"year":23,"event":{"sprouted":16}},{"year":23,"event":{"sprouted":12}},{"year":23,"event":{"came_home":[3,"two_wells"]}},{"year":23,"event":{"felled":17}},{"year":24,"event":{"sprouted":14}},{"year":25,"event":{"sprouted":16}},{"year":25,"event":{"sprouted":12}},{"year":27,"event":{"sprouted":16}},{"year":27,"event":{"founded":[16,"two_wells"]}},{"year":27,"event":{"flowered":18}},{"year":27,"event":{"flowered":19}},{"year":28,"event":{"sprouted":18}},{"year":28,"event":{"sprouted":19}},{"year":28,"event":{"felled":18}},{"year":28,"event":{"lost":18}},{"year":28,"event":{"flowered":20}},{"year":29,"event":{"sprouted":20}},{"year":29,"event":{"felled":20}},{"year":30,"event":{"sprouted":3}},{"year":30,"event":{"sprouted":19}},{"year":30,"event":{"came_home":[3,"two_wells"]}}],"year":31,"season":"winter","week":1,"climbs_made":0,"pouches":[],"pickings":[],"stones":[{"cross":{"mother":{"number":18,"nature":{"sex":"female","sweetness":3,"bounty":4,"timing":"late","hue":"gold","is_hardy":false}},"father":{"number":8,"nature":{"sex":"male","sweetness":4,"bounty":5,"timing":"late","hue":"plum","is_hardy":false}}},"year":27},{"cross":{"mother":{"number":20,"nature":{"sex":"female","sweetness":3,"bounty":3,"timing":"late","hue":"red","is_hardy":false}},"father":{"number":8,"nature":{"sex":"male","sweetness":4,"bounty":5,"timing":"late","hue":"plum","is_hardy":false}}},"year":28},{"cross":{"mother":{"number":3,"nature":{"sex":"female","sweetness":3,"bounty":4,"timing":"late","hue":"red","is_hardy":false}},"father":{"number":9,"nature":{"sex":"male","sweetness":5,"bounty":4,"timing":"late","hue":"plum","is_hardy":false}}},"year":29},{"cross":{"mother":{"number":12,"nature":{"sex":"female","sweetness":4,"bounty":3,"timing":"late","hue":"plum","is_hardy":false}},"father":{"number":8,"nature":{"sex":"male","sweetness":4,"bounty":5,"timing":"late","hue":"plum","is_hardy":false}}},"year":29},{"cross":{"mother":{"number":19,"nature":{"sex":"female","sweetness":4,"bounty":2,"timing":"middle","hue":"gold","is_hardy":false}},"father":{"number":9,"nature":{"sex":"male","sweetness":5,"bounty":4,"timing":"late","hue":"plum","is_hardy":false}}},"year":29},{"cross":{"mother":{"number":16,"nature":{"sex":"female","sweetness":6,"bounty":4,"timing":"late","hue":"gold","is_hardy":false}},"father":{"number":9,"nature":{"sex":"male","sweetness":5,"bounty":4,"timing":"late","hue":"plum","is_hardy":false}}},"year":30},{"cross":{"mother":{"number":12,"nature":{"sex":"female","sweetness":4,"bounty":3,"timing":"late","hue":"plum","is_hardy":false}},"father":{"number":9,"nature":{"sex":"male","sweetness":5,"bounty":4,"timing":"late","hue":"plum","is_hardy":false}}},"year":30},{"cross":{"mother":{"number":14,"nature":{"sex":"female","sweetness":4,"bounty":2,"timing":"middle","hue":"gold","is_hardy":false}},"father":{"number":9,"nature":{"sex":"male","sweetness":5,"bounty":4,"timing":"late","hue":"plum","is_hardy":false}}},"year":30}],"gifts":[{"village":"two_wells","variety":{"number":3,"nature":{"sex":"female","sweetness":3,"bounty":4,"timing":"late","hue":"red","is_hardy":false}},"year":2,"is_gift":true,"sent_home":30},{"village":"salt_gate","variety":{"number":7,"nature":{"sex":"male","sweetness":4,"bounty":3,"timing":"late","hue":"black","is_hardy":false}},"year":11,"is_gift":true},{"village":"tamarisk","variety":{"number":10,"nature":{"sex":"female","sweetness":5,"bounty":3,"timing":"early","hue":"plum","is_hardy":false}},"year":18,"is_gift":true},{"village":"two_wells","variety":{"number":16,"nature":{"sex":"female","sweetness":6,"bounty":4,"timing":"late","hue":"gold","is_hardy":false}},"year":27,"is_gift":false}],"works":{"channels":5,"ladders":1},"silver":218,"earnings":[36,36,45,51,39,39,39,39,39,39,24,12,12,12,12,12,0,0,14,24,40,58,52,52,52,52,62,72,72,52]}
