{"id":"0668a13e096f48daa6c6b44cbea60ad4","name":"Oak 3","roommates":["ann","bo"],"version":2,"grid":{"cell_cm":10,"width":45,"depth":36,"ceiling_cm":260,"path_width":6,"headroom_cm":190,"door":{"wall":"south","offset":18,"width":9,"height_cm":200,"opens":"inward"}},"pieces":[{"id":1,"owner":"building","design":{"name":"partition","kind":"obstacle","width":30,"depth":1,"height_cm":200,"raised_cm":0,"leg_width":1,"clear":{"front":0,"back":0,"left":0,"right":0,"from_cm":0,"above_cm":0},"max_lift_cm":0},"at":{"x":0,"y":15,"facing":"south","lift_cm":0}},{"id":2,"owner":"housing","design":{"name":"bed","kind":"bed","width":20,"depth":10,"height_cm":60,"raised_cm":0,"leg_width":1,"clear":{"front":0,"back":0,"left":0,"right":0,"from_cm":0,"above_cm":0},"max_lift_cm":0},"at":{"x":0,"y":0,"facing":"south","lift_cm":0},"route":[{"x":21,"y":30},{"x":30,"y":30},{"x":30,"y":4},{"x":20,"y":4}]},{"id":3,"owner":"housing","design":{"name":"dresser","kind":"furniture","width":8,"depth":5,"height_cm":80,"raised_cm":0,"leg_width":1,"clear":{"front":5,"back":0,"left":0,"right":0,"from_cm":0,"above_cm":0},"max_lift_cm":0},"at":{"x":0,"y":20,"facing":"south","lift_cm":0},"route":[{"x":18,"y":30},{"x":2,"y":30}]},{"id":4,"owner":"roommate","roommate":"ann","design":{"name":"microwave","kind":"furniture","width":5,"depth":3,"height_cm":30,"raised_cm":0,"leg_width":1,"clear":{"front":0,"back":0,"left":0,"right":0,"from_cm":0,"above_cm":0},"max_lift_cm":0},"at":{"x":2,"y":20,"facing":"south","lift_cm":0,"on":3},"route":[{"x":18,"y":30},{"x":2,"y":30}]}]}