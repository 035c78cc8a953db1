{"season":1,"rates":{"turf_price":12.5,"season_weeks":30,"turf_life":120,"regrowth":40},"posts":{"a":{"x":0.0,"y":0.0},"b":{"x":180.0,"y":0.0}},"current":0,"layouts":[{"name":"As usual","pitches":[{"name":"First XI","length":100,"width":64,"margin":3,"x":6,"y":6,"direction":"east_west","pattern":"matches","bookings":[{"day":"wednesday","start":1140,"end":1260},{"day":"saturday","start":840,"end":960},{"day":"sunday","start":600,"end":720}]},{"name":"Under 12s","length":73,"width":46,"margin":3,"x":126,"y":10,"direction":"north_south","pattern":"matches","bookings":[{"day":"tuesday","start":1080,"end":1200},{"day":"saturday","start":540,"end":720}]},{"name":"Under 10s","length":55,"width":37,"margin":3,"x":6,"y":19,"direction":"east_west","pattern":"matches","bookings":[{"day":"saturday","start":540,"end":720}]},{"name":"Under 8s","length":37,"width":27,"margin":3,"x":24,"y":83,"direction":"east_west","pattern":"training","bookings":[{"day":"thursday","start":1020,"end":1140},{"day":"saturday","start":540,"end":720}]}]}],"width":180,"height":120,"ground":[{"count":114,"square":{"grass":0}},{"count":2,"square":"path"},{"count":178,"square":{"grass":0}},{"count":2,"square":"path"},{"count":178,"square":{"grass":0}},{"count":2,"square":"path"},{"count":178,"square":{"grass":0}},{"count":2,"square":"path"},{"count":178,"square":{"grass":0}},{"count":2,"square":"path"},{"count":178,"square":{"grass":0}},{"count":2,"square":"path"},{"count":178,"square":{"grass":0}},{"count":2,"square":"path"},{"count":178,"square":{"grass":0}},{"count":2,"square":"path"},{"count":178,"square":{"grass":0}},{"count":2,"square":"path"},{"count":178,"square":{"grass":0}},{"count":2,"square":"path"},{"count":178,"square":{"grass":0}},{"count":2,"square":"path"},{"count":178,"square":{"grass":0}},{"count":2,"square":"path"},{"count":178,"square":{"grass":0}},{"count":2,"square":"path"},{"count":178,"square":{"grass":0}},{"count":2,"square":"path"},{"count":178,"square":{"grass":0}},{"count":2,"square":"path"},{"count":178,"square":{"grass":0}},{"count":2,"square":"path"},{"count":178,"square":{"grass":0}},{"count":2,"square":"path"},{"count":178,"square":{"grass":0}},{"count":2,"square":"path"},{"count":178,"square":{"grass":0}},{"count":2,"square":"path"},{"count":178,"square":{"grass":0}},{"count":2,"square":"path"},{"count":178,"square":{"grass":0}},{"count":2,"square":"path"},{"count":178,"square":{"grass":0}},{"count":2,"square":"path"},{"count":178,"square":{"grass":0}},{"count":2,"square":"path"},{"count":178,"square":{"grass":0}},{"count":2,"square":"path"},{"count":178,"square":{"grass":0}},{"count":2,"square":"path"},{"count":178,"square":{"grass":0}},{"count":2,"square":"path"},{"count":178,"square":{"grass":0}},{"count":2,"square":"path"},{"count":178,"square":{"grass":0}},{"count":2,"square":"path"},{"count":178,"square":{"grass":0}},{"count":2,"square":"path"},{"count":178,"square":{"grass":0}},{"count":2,"square":"path"},{"count":178,"square":{"grass":0}},{"count":2,"square":"path"},{"count":178,"square":{"grass":0}},{"count":2,"square":"path"},{"count":178,"square":{"grass":0}},{"count":2,"square":"path"},{"count":178,"square":{"grass":0}},{"count":2,"square":"path"},{"count":178,"square":{"grass":0}},{"count":2,"square":"path"},{"count":178,"square":{"grass":0}},{"count":2,"square":"path"},{"count":178,"square":{"grass":0}},{"count":2,"square":"path"},{"count":178,"square":{"grass":0}},{"count":2,"square":"path"},{"count":178,"square":{"grass":0}},{"count":2,"square":"path"},{"count":178,"square":{"grass":0}},{"count":2,"square":"path"},{"count":178,"square":{"grass":0}},{"count":2,"square":"path"},{"count":178,"square":{"grass":0}},{"count":2,"square":"path"},{"count":178,"square":{"grass":0}},{"count":2,"square":"path"},{"count":178,"square":{"grass":0}},{"count":2,"square":"path"},{"count":178,"square":{"grass":0}},{"count":2,"square":"path"},{"count":178,"square":{"grass":0}},{"count":2,"square":"path"},{"count":178,"square":{"grass":0}},{"count":2,"square":"path"},{"count":178,"square":{"grass":0}},{"count":2,"square":"path"},{"count":178,"square":{"grass":0}},{"count":2,"square":"path"},{"count":178,"square":{"grass":0}},{"count":2,"square":"path"},{"count":178,"square":{"grass":0}},{"count":2,"square":"path"},{"count":178,"square":{"grass":0}},{"count":2,"square":"path"},{"count":178,"square":{"grass":0}},{"count":2,"square":"path"},{"count":178,"square":{"grass":0}},{"count":2,"square":"path"},{"count":178,"square":{"grass":0}},{"count":2,"square":"path"},{"count":178,"square":{"grass":0}},{"count":2,"square":"path"},{"count":178,"square":{"grass":0}},{"count":2,"square":"path"},{"count":178,"square":{"grass":0}},{"count":2,"square":"path"},{"count":178,"square":{"grass":0}},{"count":2,"square":"path"},{"count":178,"square":{"grass":0}},{"count":2,"square":"path"},{"count":178,"square":{"grass":0}},{"count":2,"square":"path"},{"count":178,"square":{"grass":0}},{"count":2,"square":"path"},{"count":178,"square":{"grass":0}},{"count":2,"square":"path"},{"count":178,"square":{"grass":0}},{"count":2,"square":"path"},{"count":178,"square":{"grass":0}},{"count":2,"square":"path"},{"count":178,"square":{"grass":0}},{"count":2,"square":"path"},{"count":178,"square":{"grass":0}},{"count":2,"square":"path"},{"count":178,"square":{"grass":0}},{"count":2,"square":"path"},{"count":178,"square":{"grass":0}},{"count":2,"square":"path"},{"count":178,"square":{"grass":0}},{"count":2,"square":"path"},{"count":178,"square":{"grass":0}},{"count":2,"square":"path"},{"count":178,"square":{"grass":0}},{"count":2,"square":"path"},{"count":178,"square":{"grass":0}},{"count":2,"square":"path"},{"count":178,"square":{"grass":0}},{"count":2,"square":"path"},{"count":178,"square":{"grass":0}},{"count":2,"square":"path"},{"count":178,"square":{"grass":0}},{"count":2,"square":"path"},{"count":178,"square":{"grass":0}},{"count":2,"square":"path"},{"count":178,"square":{"grass":0}},{"count":2,"square":"path"},{"count":178,"square":{"grass":0}},{"count":2,"square":"path"},{"count":178,"square":{"grass":0}},{"count":2,"square":"path"},{"count":178,"square":{"grass":0}},{"count":2,"square":"path"},{"count":178,"square":{"grass":0}},{"count":2,"square":"path"},{"count":178,"square":{"grass":0}},{"count":2,"square":"path"},{"count":178,"square":{"grass":0}},{"count":2,"square":"path"},{"count":178,"square":{"grass":0}},{"count":2,"square":"path"},{"count":178,"square":{"grass":0}},{"count":2,"square":"path"},{"count":178,"square":{"grass":0}},{"count":2,"square":"path"},{"count":178,"square":{"grass":0}},{"count":2,"square":"path"},{"count":178,"square":{"grass":0}},{"count":2,"square":"path"},{"count":178,"square":{"grass":0}},{"count":2,"square":"path"},{"count":178,"square":{"grass":0}},{"count":2,"square":"path"},{"count":178,"square":{"grass":0}},{"count":2,"square":"path"},{"count":178,"square":{"grass":0}},{"count":2,"square":"path"},{"count":178,"square":{"grass":0}},{"count":2,"square":"path"},{"count":178,"square":{"grass":0}},{"count":2,"square":"path"},{"count":178,"square":{"grass":0}},{"count":2,"square":"path"},{"count":178,"square":{"grass":0}},{"count":2,"square":"path"},{"count":178,"square":{"grass":0}},{"count":2,"square":"path"},{"count":178,"square":{"grass":0}},{"count":2,"square":"path"},{"count":178,"square":{"grass":0}},{"count":2,"square":"path"},{"count":63,"square":{"grass":0}},{"count":1,"square":"fence"},{"count":114,"square":{"grass":0}},{"count":2,"square":"path"},{"count":62,"square":{"grass":0}},{"count":1,"square":"fence"},{"count":115,"square":{"grass":0}},{"count":2,"square":"path"},{"count":61,"square":{"grass":0}},{"count":1,"square":"fence"},{"count":116,"square":{"grass":0}},{"count":2,"square":"path"},{"count":60,"square":{"grass":0}},{"count":1,"square":"fence"},{"count":117,"square":{"grass":0}},{"count":2,"square":"path"},{"count":59,"square":{"grass":0}},{"count":1,"square":"fence"},{"count":118,"square":{"grass":0}},{"count":2,"square":"path"},{"count":58,"square":{"grass":0}},{"count":1,"square":"fence"},{"count":119,"square":{"grass":0}},{"count":2,"square":"path"},{"count":57,"square":{"grass":0}},{"count":1,"square":"fence"},{"count":120,"square":{"grass":0}},{"count":2,"square":"path"},{"count":56,"square":{"grass":0}},{"count":1,"square":"fence"},{"count":121,"square":{"grass":0}},{"count":2,"square":"path"},{"count":55,"square":{"grass":0}},{"count":1,"square":"fence"},{"count":122,"square":{"grass":0}},{"count":2,"square":"path"},{"count":54,"square":{"grass":0}},{"count":1,"square":"fence"},{"count":123,"square":{"grass":0}},{"count":2,"square":"path"},{"count":53,"square":{"grass":0}},{"count":1,"square":"fence"},{"count":124,"square":{"grass":0}},{"count":2,"square":"path"},{"count":52,"square":{"grass":0}},{"count":1,"square":"fence"},{"count":125,"square":{"grass":0}},{"count":2,"square":"path"},{"count":51,"square":{"grass":0}},{"count":1,"square":"fence"},{"count":126,"square":{"grass":0}},{"count":2,"square":"path"},{"count":50,"square":{"grass":0}},{"count":1,"square":"fence"},{"count":127,"square":{"grass":0}},{"count":2,"square":"path"},{"count":49,"square":{"grass":0}},{"count":1,"square":"fence"},{"count":128,"square":{"grass":0}},{"count":2,"square":"path"},{"count":48,"square":{"grass":0}},{"count":1,"square":"fence"},{"count":129,"square":{"grass":0}},{"count":2,"square":"path"},{"count":47,"square":{"grass":0}},{"count":1,"square":"fence"},{"count":130,"square":{"grass":0}},{"count":2,"square":"path"},{"count":46,"square":{"grass":0}},{"count":1,"square":"fence"},{"count":131,"square":{"grass":0}},{"count":2,"square":"path"},{"count":45,"square":{"grass":0}},{"count":1,"square":"fence"},{"count":132,"square":{"grass":0}},{"count":2,"square":"path"},{"count":44,"square":{"grass":0}},{"count":1,"square":"fence"},{"count":133,"square":{"grass":0}},{"count":2,"square":"path"},{"count":43,"square":{"grass":0}},{"count":1,"square":"fence"},{"count":20,"square":{"grass":0}}]}
