{"id":"0668a13e09c9202156292f7e0aebc904","author":"bo","version":1,"clashes":[{"problem":"overlap","piece":{"id":2,"name":"bed"},"obstructed_by":[{"id":1,"name":"partition"}]}],"pieces":[{"id":1,"owner":"building","design":{"name":"partition","kind":"obstacle","width":30,"depth":1,"height_cm":200,"raised_cm":0,"leg_width":1,"clear":{"front":0,"back":0,"left":0,"right":0,"from_cm":0,"above_cm":0},"max_lift_cm":0},"at":{"x":0,"y":15,"facing":"south","lift_cm":0}},{"id":2,"owner":"housing","design":{"name":"bed","kind":"bed","width":20,"depth":10,"height_cm":60,"raised_cm":0,"leg_width":1,"clear":{"front":0,"back":0,"left":0,"right":0,"from_cm":0,"above_cm":0},"max_lift_cm":0},"at":{"x":0,"y":10,"facing":"south","lift_cm":0}},{"id":3,"owner":"housing","design":{"name":"dresser","kind":"furniture","width":8,"depth":5,"height_cm":80,"raised_cm":0,"leg_width":1,"clear":{"front":5,"back":0,"left":0,"right":0,"from_cm":0,"above_cm":0},"max_lift_cm":0},"at":{"x":1,"y":20,"facing":"south","lift_cm":0}}]}