{"seed":1,"grove":{"plots":[{"variety":{"number":6,"nature":{"sex":"female","sweetness":3,"bounty":2,"timing":"middle","hue":"red","is_hardy":true}},"is_known":false,"age":4,"years_to_go":3,"times_flowered":0,"is_watered":true,"thirst":0,"offshoots":0,"offshoots_cut":0,"bloom":"resting"},{"variety":{"number":4,"nature":{"sex":"female","sweetness":4,"bounty":4,"timing":"early","hue":"amber","is_hardy":false}},"is_known":true,"age":9,"years_to_go":0,"times_flowered":2,"is_watered":true,"thirst":0,"offshoots":1,"offshoots_cut":0,"bloom":"resting"},{"variety":{"number":7,"nature":{"sex":"male","sweetness":1,"bounty":3,"timing":"early","hue":"gold","is_hardy":true}},"is_known":false,"age":4,"years_to_go":3,"times_flowered":0,"is_watered":true,"thirst":0,"offshoots":0,"offshoots_cut":0,"bloom":"resting"},{"variety":{"number":2,"nature":{"sex":"male","sweetness":2,"bounty":4,"timing":"middle","hue":"red","is_hardy":false}},"is_known":true,"age":17,"years_to_go":0,"times_flowered":10,"is_watered":true,"thirst":0,"offshoots":0,"offshoots_cut":0,"bloom":"resting"},null,null,{"variety":{"number":1,"nature":{"sex":"female","sweetness":5,"bounty":4,"timing":"middle","hue":"gold","is_hardy":false}},"is_known":true,"age":35,"years_to_go":0,"times_flowered":28,"is_watered":true,"thirst":0,"offshoots":0,"offshoots_cut":0,"bloom":"resting"},null,null,null,null,null,{"variety":{"number":5,"nature":{"sex":"male","sweetness":4,"bounty":4,"timing":"early","hue":"gold","is_hardy":false}},"is_known":false,"age":7,"years_to_go":0,"times_flowered":0,"is_watered":true,"thirst":0,"offshoots":0,"offshoots_cut":0,"bloom":"resting"},null],"seedlings_sown":7},"book":{"entries":[{"number":1,"sown":-30,"variety":{"number":1,"nature":{"sex":"female","sweetness":5,"bounty":4,"timing":"middle","hue":"gold","is_hardy":false}},"name":"Old Honey"},{"number":2,"sown":-12,"variety":{"number":2,"nature":{"sex":"male","sweetness":2,"bounty":4,"timing":"middle","hue":"red","is_hardy":false}},"name":"The Watchman"},{"number":3,"sown":-8,"variety":{"number":3,"nature":{"sex":"female","sweetness":3,"bounty":4,"timing":"late","hue":"red","is_hardy":false}},"name":"Red Finger"},{"number":4,"sown":-4,"variety":{"number":4,"nature":{"sex":"female","sweetness":4,"bounty":4,"timing":"early","hue":"amber","is_hardy":false}},"name":"Amber Secret"},{"number":5,"sown":-2},{"number":6,"seed":"wild","sown":1},{"number":7,"seed":"wild","sown":1}]},"chronicle":[{"year":1,"event":{"felled":3}},{"year":1,"event":{"lost":3}},{"year":3,"event":{"flowered":4}},{"year":4,"event":{"sprouted":4}}],"year":5,"season":"winter","week":1,"climbs_made":0,"pouches":[],"pickings":[],"stones":[{"cross":{"mother":{"number":4,"nature":{"sex":"female","sweetness":4,"bounty":4,"timing":"early","hue":"amber","is_hardy":false}},"father":{"number":2,"nature":{"sex":"male","sweetness":2,"bounty":4,"timing":"middle","hue":"red","is_hardy":false}}},"year":4},{"cross":{"mother":{"number":1,"nature":{"sex":"female","sweetness":5,"bounty":4,"timing":"middle","hue":"gold","is_hardy":false}},"father":{"number":2,"nature":{"sex":"male","sweetness":2,"bounty":4,"timing":"middle","hue":"red","is_hardy":false}}},"year":4}],"gifts":[],"works":{"channels":0,"ladders":0},"silver":120,"earnings":[24,24,32,40]}
