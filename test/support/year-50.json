{"seed":45,"grove":{"plots":[{"variety":{"number":27,"nature":{"sex":"female","sweetness":7,"bounty":6,"timing":"middle","hue":"black","is_hardy":false}},"is_known":true,"age":11,"years_to_go":0,"times_flowered":3,"is_watered":false,"thirst":1,"offshoots":1,"offshoots_cut":1,"bloom":"resting"},{"variety":{"number":21,"nature":{"sex":"female","sweetness":4,"bounty":2,"timing":"late","hue":"black","is_hardy":false}},"is_known":true,"age":26,"years_to_go":0,"times_flowered":18,"is_watered":true,"thirst":0,"offshoots":0,"offshoots_cut":0,"bloom":"resting"},null,{"variety":{"number":12,"nature":{"sex":"female","sweetness":4,"bounty":5,"timing":"late","hue":"gold","is_hardy":false}},"is_known":true,"age":38,"years_to_go":0,"times_flowered":30,"is_watered":true,"thirst":0,"offshoots":0,"offshoots_cut":0,"bloom":"resting"},{"variety":{"number":17,"nature":{"sex":"female","sweetness":7,"bounty":6,"timing":"late","hue":"black","is_hardy":false}},"is_known":true,"age":34,"years_to_go":0,"times_flowered":26,"is_watered":true,"thirst":0,"offshoots":0,"offshoots_cut":1,"bloom":"resting"},{"variety":{"number":27,"nature":{"sex":"female","sweetness":7,"bounty":6,"timing":"middle","hue":"black","is_hardy":false}},"is_known":true,"age":20,"years_to_go":0,"times_flowered":11,"is_watered":true,"thirst":0,"offshoots":0,"offshoots_cut":1,"bloom":"resting"},{"variety":{"number":30,"nature":{"sex":"male","sweetness":7,"bounty":4,"timing":"late","hue":"plum","is_hardy":false}},"is_known":true,"age":12,"years_to_go":0,"times_flowered":3,"is_watered":false,"thirst":1,"offshoots":1,"offshoots_cut":0,"bloom":"resting"},{"variety":{"number":22,"nature":{"sex":"male","sweetness":7,"bounty":4,"timing":"late","hue":"plum","is_hardy":false}},"is_known":true,"age":26,"years_to_go":0,"times_flowered":18,"is_watered":true,"thirst":0,"offshoots":0,"offshoots_cut":0,"bloom":"resting"},{"variety":{"number":29,"nature":{"sex":"female","sweetness":7,"bounty":6,"timing":"middle","hue":"plum","is_hardy":false}},"is_known":true,"age":15,"years_to_go":0,"times_flowered":6,"is_watered":false,"thirst":1,"offshoots":3,"offshoots_cut":0,"bloom":"resting"},{"variety":{"number":23,"nature":{"sex":"female","sweetness":6,"bounty":5,"timing":"late","hue":"black","is_hardy":false}},"is_known":true,"age":24,"years_to_go":0,"times_flowered":15,"is_watered":true,"thirst":0,"offshoots":0,"offshoots_cut":1,"bloom":"resting"},{"variety":{"number":31,"nature":{"sex":"male","sweetness":7,"bounty":6,"timing":"late","hue":"black","is_hardy":false}},"is_known":false,"age":5,"years_to_go":3,"times_flowered":0,"is_watered":false,"thirst":1,"offshoots":0,"offshoots_cut":0,"bloom":"resting"},{"variety":{"number":25,"nature":{"sex":"female","sweetness":7,"bounty":4,"timing":"late","hue":"plum","is_hardy":false}},"is_known":true,"age":23,"years_to_go":0,"times_flowered":14,"is_watered":true,"thirst":0,"offshoots":0,"offshoots_cut":0,"bloom":"resting"},null,{"variety":{"number":28,"nature":{"sex":"female","sweetness":6,"bounty":3,"timing":"late","hue":"black","is_hardy":false}},"is_known":true,"age":18,"years_to_go":0,"times_flowered":8,"is_watered":false,"thirst":1,"offshoots":0,"offshoots_cut":0,"bloom":"resting"}],"seedlings_sown":31},"book":{"entries":[{"number":1,"sown":-30,"variety":{"number":1,"nature":{"sex":"female","sweetness":5,"bounty":4,"timing":"middle","hue":"gold","is_hardy":false}},"name":"Old Honey"},{"number":2,"sown":-12,"variety":{"number":2,"nature":{"sex":"male","sweetness":2,"bounty":4,"timing":"middle","hue":"red","is_hardy":false}},"name":"The Watchman"},{"number":3,"sown":-8,"variety":{"number":3,"nature":{"sex":"female","sweetness":3,"bounty":4,"timing":"late","hue":"red","is_hardy":false}},"name":"Red Finger"},{"number":4,"sown":-4,"variety":{"number":4,"nature":{"sex":"female","sweetness":2,"bounty":4,"timing":"early","hue":"black","is_hardy":false}}},{"number":5,"sown":-2,"variety":{"number":5,"nature":{"sex":"female","sweetness":1,"bounty":2,"timing":"early","hue":"red","is_hardy":false}}},{"number":6,"seed":"caravan","sown":2,"variety":{"number":6,"nature":{"sex":"male","sweetness":4,"bounty":5,"timing":"late","hue":"black","is_hardy":false}},"name":"The Suitor"},{"number":7,"seed":"caravan","sown":3,"variety":{"number":7,"nature":{"sex":"male","sweetness":3,"bounty":4,"timing":"late","hue":"plum","is_hardy":false}},"name":"Old Hamid"},{"number":8,"seed":"caravan","sown":5,"variety":{"number":8,"nature":{"sex":"female","sweetness":2,"bounty":4,"timing":"late","hue":"gold","is_hardy":false}}},{"number":9,"seed":"caravan","sown":8,"variety":{"number":9,"nature":{"sex":"male","sweetness":6,"bounty":3,"timing":"late","hue":"plum","is_hardy":false}},"name":"Quiet Omar"},{"number":10,"seed":"caravan","sown":9,"variety":{"number":10,"nature":{"sex":"female","sweetness":4,"bounty":3,"timing":"late","hue":"black","is_hardy":false}},"name":"Midnight Pearl"},{"number":11,"seed":"caravan","sown":11,"variety":{"number":11,"nature":{"sex":"female","sweetness":4,"bounty":3,"timing":"early","hue":"plum","is_hardy":false}},"name":"Violet Bell"},{"number":12,"seed":{"bred":{"mother":{"number":1,"nature":{"sex":"female","sweetness":5,"bounty":4,"timing":"middle","hue":"gold","is_hardy":false}},"father":{"number":6,"nature":{"sex":"male","sweetness":4,"bounty":5,"timing":"late","hue":"black","is_hardy":false}}}},"sown":12,"variety":{"number":12,"nature":{"sex":"female","sweetness":4,"bounty":5,"timing":"late","hue":"gold","is_hardy":false}},"name":"Saffron Tear"},{"number":13,"seed":{"bred":{"mother":{"number":1,"nature":{"sex":"female","sweetness":5,"bounty":4,"timing":"middle","hue":"gold","is_hardy":false}},"father":{"number":6,"nature":{"sex":"male","sweetness":4,"bounty":5,"timing":"late","hue":"black","is_hardy":false}}}},"sown":12,"variety":{"number":13,"nature":{"sex":"female","sweetness":3,"bounty":3,"timing":"late","hue":"black","is_hardy":false}}},{"number":14,"seed":{"bred":{"mother":{"number":1,"nature":{"sex":"female","sweetness":5,"bounty":4,"timing":"middle","hue":"gold","is_hardy":false}},"father":{"number":6,"nature":{"sex":"male","sweetness":4,"bounty":5,"timing":"late","hue":"black","is_hardy":false}}}},"sown":12,"variety":{"number":14,"nature":{"sex":"female","sweetness":4,"bounty":5,"timing":"middle","hue":"gold","is_hardy":false}},"name":"Golden Pearl"},{"number":15,"seed":{"bred":{"mother":{"number":1,"nature":{"sex":"female","sweetness":5,"bounty":4,"timing":"middle","hue":"gold","is_hardy":false}},"father":{"number":6,"nature":{"sex":"male","sweetness":4,"bounty":5,"timing":"late","hue":"black","is_hardy":false}}}},"sown":12,"variety":{"number":15,"nature":{"sex":"female","sweetness":4,"bounty":3,"timing":"late","hue":"gold","is_hardy":false}},"name":"Golden Tear"},{"number":16,"seed":{"bred":{"mother":{"number":1,"nature":{"sex":"female","sweetness":5,"bounty":4,"timing":"middle","hue":"gold","is_hardy":false}},"father":{"number":6,"nature":{"sex":"male","sweetness":4,"bounty":5,"timing":"late","hue":"black","is_hardy":false}}}},"sown":14,"variety":{"number":16,"nature":{"sex":"female","sweetness":2,"bounty":4,"timing":"middle","hue":"gold","is_hardy":false}}},{"number":17,"seed":{"bred":{"mother":{"number":1,"nature":{"sex":"female","sweetness":5,"bounty":4,"timing":"middle","hue":"gold","is_hardy":false}},"father":{"number":6,"nature":{"sex":"male","sweetness":4,"bounty":5,"timing":"late","hue":"black","is_hardy":false}}}},"sown":16,"variety":{"number":17,"nature":{"sex":"female","sweetness":7,"bounty":6,"timing":"late","hue":"black","is_hardy":false}},"name":"Raven Drop"},{"number":18,"seed":{"bred":{"mother":{"number":10,"nature":{"sex":"female","sweetness":4,"bounty":3,"timing":"late","hue":"black","is_hardy":false}},"father":{"number":9,"nature":{"sex":"male","sweetness":6,"bounty":3,"timing":"late","hue":"plum","is_hardy":false}}}},"sown":18,"variety":{"number":18,"nature":{"sex":"male","sweetness":5,"bounty":3,"timing":"late","hue":"plum","is_hardy":false}},"name":"Sleepy Karim"},{"number":19,"seed":{"bred":{"mother":{"number":10,"nature":{"sex":"female","sweetness":4,"bounty":3,"timing":"late","hue":"black","is_hardy":false}},"father":{"number":9,"nature":{"sex":"male","sweetness":6,"bounty":3,"timing":"late","hue":"plum","is_hardy":false}}}},"sown":19,"variety":{"number":19,"nature":{"sex":"male","sweetness":5,"bounty":3,"timing":"late","hue":"black","is_hardy":false}},"name":"Dusty Nabil"},{"number":20,"seed":{"bred":{"mother":{"number":10,"nature":{"sex":"female","sweetness":4,"bounty":3,"timing":"late","hue":"black","is_hardy":false}},"father":{"number":9,"nature":{"sex":"male","sweetness":6,"bounty":3,"timing":"late","hue":"plum","is_hardy":false}}}},"sown":22,"variety":{"number":20,"nature":{"sex":"male","sweetness":5,"bounty":3,"timing":"middle","hue":"black","is_hardy":false}},"name":"Merry Nabil"},{"number":21,"seed":{"bred":{"mother":{"number":10,"nature":{"sex":"female","sweetness":4,"bounty":3,"timing":"late","hue":"black","is_hardy":false}},"father":{"number":9,"nature":{"sex":"male","sweetness":6,"bounty":3,"timing":"late","hue":"plum","is_hardy":false}}}},"sown":24,"variety":{"number":21,"nature":{"sex":"female","sweetness":4,"bounty":2,"timing":"late","hue":"black","is_hardy":false}},"name":"Raven Pearl"},{"number":22,"seed":{"bred":{"mother":{"number":10,"nature":{"sex":"female","sweetness":4,"bounty":3,"timing":"late","hue":"black","is_hardy":false}},"father":{"number":9,"nature":{"sex":"male","sweetness":6,"bounty":3,"timing":"late","hue":"plum","is_hardy":false}}}},"sown":24,"variety":{"number":22,"nature":{"sex":"male","sweetness":7,"bounty":4,"timing":"late","hue":"plum","is_hardy":false}},"name":"Old Jamil"},{"number":23,"seed":{"bred":{"mother":{"number":17,"nature":{"sex":"female","sweetness":7,"bounty":6,"timing":"late","hue":"black","is_hardy":false}},"father":{"number":9,"nature":{"sex":"male","sweetness":6,"bounty":3,"timing":"late","hue":"plum","is_hardy":false}}}},"sown":26,"variety":{"number":23,"nature":{"sex":"female","sweetness":6,"bounty":5,"timing":"late","hue":"black","is_hardy":false}},"name":"Midnight Bride"},{"number":24,"seed":{"bred":{"mother":{"number":17,"nature":{"sex":"female","sweetness":7,"bounty":6,"timing":"late","hue":"black","is_hardy":false}},"father":{"number":9,"nature":{"sex":"male","sweetness":6,"bounty":3,"timing":"late","hue":"plum","is_hardy":false}}}},"sown":27,"variety":{"number":24,"nature":{"sex":"male","sweetness":6,"bounty":5,"timing":"late","hue":"plum","is_hardy":false}},"name":"Quiet Harun"},{"number":25,"seed":{"bred":{"mother":{"number":17,"nature":{"sex":"female","sweetness":7,"bounty":6,"timing":"late","hue":"black","is_hardy":false}},"father":{"number":9,"nature":{"sex":"male","sweetness":6,"bounty":3,"timing":"late","hue":"plum","is_hardy":false}}}},"sown":27,"variety":{"number":25,"nature":{"sex":"female","sweetness":7,"bounty":4,"timing":"late","hue":"plum","is_hardy":false}},"name":"Violet Secret"},{"number":26,"seed":{"bred":{"mother":{"number":17,"nature":{"sex":"female","sweetness":7,"bounty":6,"timing":"late","hue":"black","is_hardy":false}},"father":{"number":9,"nature":{"sex":"male","sweetness":6,"bounty":3,"timing":"late","hue":"plum","is_hardy":false}}}},"sown":28,"variety":{"number":26,"nature":{"sex":"male","sweetness":5,"bounty":3,"timing":"late","hue":"plum","is_hardy":false}},"name":"The Uncle"},{"number":27,"seed":{"bred":{"mother":{"number":17,"nature":{"sex":"female","sweetness":7,"bounty":6,"timing":"late","hue":"black","is_hardy":false}},"father":{"number":9,"nature":{"sex":"male","sweetness":6,"bounty":3,"timing":"late","hue":"plum","is_hardy":false}}}},"sown":30,"variety":{"number":27,"nature":{"sex":"female","sweetness":7,"bounty":6,"timing":"middle","hue":"black","is_hardy":false}},"name":"Raven Thumb"},{"number":28,"seed":{"bred":{"mother":{"number":17,"nature":{"sex":"female","sweetness":7,"bounty":6,"timing":"late","hue":"black","is_hardy":false}},"father":{"number":9,"nature":{"sex":"male","sweetness":6,"bounty":3,"timing":"late","hue":"plum","is_hardy":false}}}},"sown":32,"variety":{"number":28,"nature":{"sex":"female","sweetness":6,"bounty":3,"timing":"late","hue":"black","is_hardy":false}},"name":"Midnight Moon"},{"number":29,"seed":{"bred":{"mother":{"number":17,"nature":{"sex":"female","sweetness":7,"bounty":6,"timing":"late","hue":"black","is_hardy":false}},"father":{"number":22,"nature":{"sex":"male","sweetness":7,"bounty":4,"timing":"late","hue":"plum","is_hardy":false}}}},"sown":35,"variety":{"number":29,"nature":{"sex":"female","sweetness":7,"bounty":6,"timing":"middle","hue":"plum","is_hardy":false}},"name":"Violet Lantern"},{"number":30,"seed":{"bred":{"mother":{"number":17,"nature":{"sex":"female","sweetness":7,"bounty":6,"timing":"late","hue":"black","is_hardy":false}},"father":{"number":22,"nature":{"sex":"male","sweetness":7,"bounty":4,"timing":"late","hue":"plum","is_hardy":false}}}},"sown":38,"variety":{"number":30,"nature":{"sex":"male","sweetness":7,"bounty":4,"timing":"late","hue":"plum","is_hardy":false}},"name":"The Tinker"},{"number":31,"seed":{"bred":{"mother":{"number":17,"nature":{"sex":"female","sweetness":7,"bounty":6,"timing":"late","hue":"black","is_hardy":false}},"father":{"number":22,"nature":{"sex":"male","sweetness":7,"bounty":4,"timing":"late","hue":"plum","is_hardy":false}}}},"sown":45}]},"chronicle":[{"year":2,"event":{"sprouted":3}},{"year":2,"event":{"gave":[3,"two_wells"]}},{"year":3,"event":{"flowered":4}},{"year":4,"event":{"sprouted":4}},{"year":4,"event":{"sprouted":3}},{"year":5,"event":{"flowered":5}},{"year":6,"event":{"sprouted":2}},{"year":6,"event":{"sprouted":4}},{"year":6,"event":{"sprouted":5}},{"year":6,"event":{"felled":5}},{"year":8,"event":{"sprouted":2}},{"year":8,"event":{"sprouted":4}},{"year":9,"event":{"gave":[2,"salt_gate"]}},{"year":9,"event":{"flowered":6}},{"year":10,"event":{"sprouted":2}},{"year":10,"event":{"sprouted":6}},{"year":10,"event":{"felled":2}},{"year":10,"event":{"flowered":7}},{"year":11,"event":{"sprouted":7}},{"year":11,"event":{"felled":2}},{"year":12,"event":{"sprouted":6}},{"year":12,"event":{"fell_of_age":1}},{"year":12,"event":{"lost":1}},{"year":12,"event":{"flowered":8}},{"year":13,"event":{"sprouted":7}},{"year":13,"event":{"sprouted":8}},{"year":13,"event":{"felled":4}},{"year":14,"event":{"sprouted":6}},{"year":15,"event":{"sprouted":7}},{"year":15,"event":{"sprouted":8}},{"year":15,"event":{"flowered":9}},{"year":16,"event":{"sprouted":9}},{"year":16,"event":{"felled":7}},{"year":16,"event":{"lost":7}},{"year":16,"event":{"flowered":10}},{"year":17,"event":{"sprouted":8}},{"year":17,"event":{"sprouted":10}},{"year":17,"event":{"felled":8}},{"year":18,"event":{"sprouted":9}},{"year":19,"event":{"sprouted":10}},{"year":19,"event":{"gave":[10,"tamarisk"]}},{"year":19,"event":{"flowered":11}},{"year":20,"event":{"sprouted":9}},{"year":20,"event":{"felled":3}},{"year":20,"event":{"flowered":12}},{"year":20,"event":{"flowered":13}},{"year":20,"event":{"flowered":14}},{"year":20,"event":{"flowered":15}},{"year":21,"event":{"sprouted":11}},{"year":21,"event":{"sprouted":10}},{"year":21,"event":{"felled":13}},{"year":21,"event":{"felled":10}},{"year":22,"event":{"sprouted":12}},{"year":22,"event":{"sprouted":14}},{"year":22,"event":{"sprouted":15}},{"year":22,"event":{"flowered":16}},{"year":23,"event":{"sprouted":11}},{"year":23,"event":{"felled":16}},{"year":24,"event":{"sprouted":12}},{"year":24,"event":{"sprouted":14}},{"year":24,"event":{"sprouted":15}},{"year":24,"event":{"flowered":17}},{"year":25,"event":{"sprouted":11}},{"year":25,"event":{"felled":15}},{"year":25,"event":{"lost":15}},{"year":26,"event":{"sprouted":12}},{"year":26,"event":{"sprouted":17}},{"year":26,"event":{"sprouted":14}},{"year":26,"event":{"flowered":18}},{"year":27,"event":{"felled":6}},{"year":27,"event":{"lost":6}},{"year":27,"event":{"flowered":19}},{"year":28,"event":{"sprouted":17}},{"year":28,"event":{"sprouted":18}},{"year":28,"event":{"felled":19}},{"year":28,"event":{"lost":19}},{"year":29,"event":{"flowered":20}},{"year":30,"event":{"sprouted":17}},{"year":30,"event":{"sprouted":18}},{"year":30,"event":{"sprouted":20}},{"year":30,"event":{"felled":18}},{"year":30,"event":{"lost":18}},{"year":31,"event":{"gave":[17,"long_market"]}},{"year":32,"event":{"sprouted":20}},{"year":32,"event":{"flowered":21}},{"year":32,"event":{"flowered":22}},{"year":33,"event":{"felled":9}},{"year":33,"event":{"lost":9}},{"year":34,"event":{"sprouted":21}},{"year":34,"event":{"sprouted":20}},{"year":34,"event":{"sprouted":22}},{"year":35,"event":{"flowered":23}},{"year":36,"event":{"sprouted":21}},{"year":36,"event":{"sprouted":22}},{"year":36,"event":{"sprouted":23}},{"year":36,"event":{"flowered":24}},{"year":36,"event":{"flowered":25}},{"year":37,"event":{"sprouted":24}},{"year":37,"event":{"sprouted":25}},{"year":37,"event":{"felled":20}},{"year":37,"event":{"lost":20}},{"year":37,"event":{"flowered":26}},{"year":38,"event":{"sprouted":21}},{"year":38,"event":{"sprouted":22}},{"year":38,"event":{"sprouted":23}},{"year":38,"event":{"sprouted":26}},{"year":38,"event":{"felled":26}},{"year":38,"event":{"lost":26}},{"year":38,"event":{"flowered":27}},{"year":39,"event":{"sprouted":24}},{"year":39,"event":{"sprouted":25}},{"year":39,"event":{"gave":[23,"pilgrims_rest"]}},{"year":40,"event":{"sprouted":27}},{"year":40,"event":{"sprouted":23}},{"year":40,"event":{"flowered":28}},{"year":41,"event":{"sprouted":24}},{"year":41,"event":{"sprouted":25}},{"year":41,"event":{"felled":11}},{"year":41,"event":{"lost":11}},{"year":43,"event":{"flowered":29}},{"year":44,"event":{"sprouted":27}},{"year":44,"event":{"sprouted":28}},{"year":44,"event":{"felled":14}},{"year":44,"event":{"lost":14}},{"year":45,"event":{"sprouted":29}},{"year":46,"event":{"sprouted":28}},{"year":46,"event":{"flowered":30}},{"year":47,"event":{"sprouted":27}},{"year":47,"event":{"sprouted":29}},{"year":47,"event":{"gave":[27,"seven_domes"]}},{"year":47,"event":{"felled":24}},{"year":47,"event":{"lost":24}},{"year":48,"event":{"sprouted":30}},{"year":49,"event":{"sprouted":27}},{"year":49,"event":{"sprouted":29}}],"year":50,"season":"winter","week":1,"climbs_made":0,"pouches":[],"pickings":[],"stones":[{"cross":{"mother":{"number":14,"nature":{"sex":"female","sweetness":4,"bounty":5,"timing":"middle","hue":"gold","is_hardy":false}},"father":{"number":22,"nature":{"sex":"male","sweetness":7,"bounty":4,"timing":"late","hue":"plum","is_hardy":false}}},"year":43},{"cross":{"mother":{"number":25,"nature":{"sex":"female","sweetness":7,"bounty":4,"timing":"late","hue":"plum","is_hardy":false}},"father":{"number":24,"nature":{"sex":"male","sweetness":6,"bounty":5,"timing":"late","hue":"plum","is_hardy":false}}},"year":43},{"cross":{"mother":{"number":21,"nature":{"sex":"female","sweetness":4,"bounty":2,"timing":"late","hue":"black","is_hardy":false}},"father":{"number":24,"nature":{"sex":"male","sweetness":6,"bounty":5,"timing":"late","hue":"plum","is_hardy":false}}},"year":45},{"cross":{"mother":{"number":12,"nature":{"sex":"female","sweetness":4,"bounty":5,"timing":"late","hue":"gold","is_hardy":false}},"father":{"number":24,"nature":{"sex":"male","sweetness":6,"bounty":5,"timing":"late","hue":"plum","is_hardy":false}}},"year":45},{"cross":{"mother":{"number":29,"nature":{"sex":"female","sweetness":7,"bounty":6,"timing":"middle","hue":"plum","is_hardy":false}},"father":{"number":22,"nature":{"sex":"male","sweetness":7,"bounty":4,"timing":"late","hue":"plum","is_hardy":false}}},"year":45},{"cross":{"mother":{"number":23,"nature":{"sex":"female","sweetness":6,"bounty":5,"timing":"late","hue":"black","is_hardy":false}},"father":{"number":24,"nature":{"sex":"male","sweetness":6,"bounty":5,"timing":"late","hue":"plum","is_hardy":false}}},"year":45},{"cross":{"mother":{"number":28,"nature":{"sex":"female","sweetness":6,"bounty":3,"timing":"late","hue":"black","is_hardy":false}},"father":{"number":24,"nature":{"sex":"male","sweetness":6,"bounty":5,"timing":"late","hue":"plum","is_hardy":false}}},"year":45},{"cross":{"mother":{"number":12,"nature":{"sex":"female","sweetness":4,"bounty":5,"timing":"late","hue":"gold","is_hardy":false}},"father":{"number":22,"nature":{"sex":"male","sweetness":7,"bounty":4,"timing":"late","hue":"plum","is_hardy":false}}},"year":48},{"cross":{"mother":{"number":17,"nature":{"sex":"female","sweetness":7,"bounty":6,"timing":"late","hue":"black","is_hardy":false}},"father":{"number":30,"nature":{"sex":"male","sweetness":7,"bounty":4,"timing":"late","hue":"plum","is_hardy":false}}},"year":48},{"cross":{"mother":{"number":27,"nature":{"sex":"female","sweetness":7,"bounty":6,"timing":"middle","hue":"black","is_hardy":false}},"father":{"number":30,"nature":{"sex":"male","sweetness":7,"bounty":4,"timing":"late","hue":"plum","is_hardy":false}}},"year":48},{"cross":{"mother":{"number":29,"nature":{"sex":"female","sweetness":7,"bounty":6,"timing":"middle","hue":"plum","is_hardy":false}},"father":{"number":30,"nature":{"sex":"male","sweetness":7,"bounty":4,"timing":"late","hue":"plum","is_hardy":false}}},"year":48},{"cross":{"mother":{"number":28,"nature":{"sex":"female","sweetness":6,"bounty":3,"timing":"late","hue":"black","is_hardy":false}},"father":{"number":22,"nature":{"sex":"male","sweetness":7,"bounty":4,"timing":"late","hue":"plum","is_hardy":false}}},"year":48},{"cross":{"mother":{"number":17,"nature":{"sex":"female","sweetness":7,"bounty":6,"timing":"late","hue":"black","is_hardy":false}},"father":{"number":22,"nature":{"sex":"male","sweetness":7,"bounty":4,"timing":"late","hue":"plum","is_hardy":false}}},"year":49},{"cross":{"mother":{"number":27,"nature":{"sex":"female","sweetness":7,"bounty":6,"timing":"middle","hue":"black","is_hardy":false}},"father":{"number":22,"nature":{"sex":"male","sweetness":7,"bounty":4,"timing":"late","hue":"plum","is_hardy":false}}},"year":49},{"cross":{"mother":{"number":23,"nature":{"sex":"female","sweetness":6,"bounty":5,"timing":"late","hue":"black","is_hardy":false}},"father":{"number":22,"nature":{"sex":"male","sweetness":7,"bounty":4,"timing":"late","hue":"plum","is_hardy":false}}},"year":49},{"cross":{"mother":{"number":25,"nature":{"sex":"female","sweetness":7,"bounty":4,"timing":"late","hue":"plum","is_hardy":false}},"father":{"number":22,"nature":{"sex":"male","sweetness":7,"bounty":4,"timing":"late","hue":"plum","is_hardy":false}}},"year":49}],"gifts":[{"village":"two_wells","variety":{"number":3,"nature":{"sex":"female","sweetness":3,"bounty":4,"timing":"late","hue":"red","is_hardy":false}},"year":2},{"village":"salt_gate","variety":{"number":2,"nature":{"sex":"male","sweetness":2,"bounty":4,"timing":"middle","hue":"red","is_hardy":false}},"year":9},{"village":"tamarisk","variety":{"number":10,"nature":{"sex":"female","sweetness":4,"bounty":3,"timing":"late","hue":"black","is_hardy":false}},"year":19},{"village":"long_market","variety":{"number":17,"nature":{"sex":"female","sweetness":7,"bounty":6,"timing":"late","hue":"black","is_hardy":false}},"year":31},{"village":"pilgrims_rest","variety":{"number":23,"nature":{"sex":"female","sweetness":6,"bounty":5,"timing":"late","hue":"black","is_hardy":false}},"year":39},{"village":"seven_domes","variety":{"number":27,"nature":{"sex":"female","sweetness":7,"bounty":6,"timing":"middle","hue":"black","is_hardy":false}},"year":47}],"works":{"channels":10,"ladders":2},"silver":4189,"earnings":[36,36,40,44,33,32,32,32,32,32,24,16,20,20,20,28,24,24,24,44,52,56,52,85,106,106,106,106,118,118,118,122,126,126,150,188,198,223,256,252,198,260,313,334,334,359,384,384,216]}
