{"seed":1,"grove":{"plots":[{"variety":{"number":6,"nature":{"sex":"female","sweetness":3,"bounty":2,"timing":"middle","hue":"red","is_hardy":true}},"is_known":false,"age":0,"years_to_go":7,"times_flowered":0,"is_watered":true,"thirst":0,"offshoots":0,"offshoots_cut":0,"bloom":"resting"},{"variety":{"number":4,"nature":{"sex":"female","sweetness":4,"bounty":4,"timing":"early","hue":"amber","is_hardy":false}},"is_known":false,"age":5,"years_to_go":2,"times_flowered":0,"is_watered":true,"thirst":0,"offshoots":0,"offshoots_cut":0,"bloom":"resting"},null,{"variety":{"number":2,"nature":{"sex":"male","sweetness":2,"bounty":4,"timing":"middle","hue":"red","is_hardy":false}},"is_known":true,"age":13,"years_to_go":0,"times_flowered":6,"is_watered":true,"thirst":0,"offshoots":3,"offshoots_cut":0,"bloom":"resting"},null,null,{"variety":{"number":1,"nature":{"sex":"female","sweetness":5,"bounty":4,"timing":"middle","hue":"gold","is_hardy":false}},"is_known":true,"age":31,"years_to_go":0,"times_flowered":24,"is_watered":true,"thirst":0,"offshoots":0,"offshoots_cut":0,"bloom":"resting"},{"variety":{"number":3,"nature":{"sex":"female","sweetness":3,"bounty":4,"timing":"late","hue":"red","is_hardy":false}},"is_known":true,"age":9,"years_to_go":0,"times_flowered":2,"is_watered":true,"thirst":0,"offshoots":1,"offshoots_cut":0,"bloom":"resting"},null,null,null,{"variety":{"number":7,"nature":{"sex":"male","sweetness":1,"bounty":3,"timing":"early","hue":"gold","is_hardy":true}},"is_known":false,"age":0,"years_to_go":7,"times_flowered":0,"is_watered":true,"thirst":0,"offshoots":0,"offshoots_cut":0,"bloom":"resting"},{"variety":{"number":5,"nature":{"sex":"male","sweetness":4,"bounty":4,"timing":"early","hue":"gold","is_hardy":false}},"is_known":false,"age":3,"years_to_go":4,"times_flowered":0,"is_watered":true,"thirst":0,"offshoots":0,"offshoots_cut":0,"bloom":"resting"},null],"seedlings_sown":7},"book":{"entries":[{"number":1,"sown":-30,"variety":{"number":1,"nature":{"sex":"female","sweetness":5,"bounty":4,"timing":"middle","hue":"gold","is_hardy":false}},"name":"Old Honey"},{"number":2,"sown":-12,"variety":{"number":2,"nature":{"sex":"male","sweetness":2,"bounty":4,"timing":"middle","hue":"red","is_hardy":false}},"name":"The Watchman"},{"number":3,"sown":-8,"variety":{"number":3,"nature":{"sex":"female","sweetness":3,"bounty":4,"timing":"late","hue":"red","is_hardy":false}},"name":"Red Finger"},{"number":4,"sown":-4},{"number":5,"sown":-2},{"number":6,"seed":"wild","sown":1},{"number":7,"seed":"wild","sown":1}]},"chronicle":[],"year":1,"season":"winter","week":1,"climbs_made":0,"pouches":[],"pickings":[],"stones":[],"gifts":[],"works":{"channels":0,"ladders":0},"silver":0,"earnings":[]}
