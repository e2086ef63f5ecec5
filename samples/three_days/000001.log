d918ccb2 {"startup":1,"number":1,"elapsed":0,"event":{"start":"boot 1"}}
adede89e {"startup":1,"number":2,"elapsed":0,"event":{"clock":{"earliest":1803888000000,"latest":1803888000000}}}
15441286 {"startup":1,"number":3,"elapsed":0,"event":{"duty":"rest"}}
919b9f44 {"startup":1,"number":4,"elapsed":36000000,"event":{"duty":"driving"}}
e4ef3a9b {"startup":1,"number":5,"elapsed":57600000,"event":{"duty":"rest"}}
783d3966 {"startup":1,"number":6,"elapsed":59400000,"event":{"duty":"driving"}}
96705b7d {"startup":1,"number":7,"elapsed":81000000,"event":{"duty":"rest"}}
2d25fc39 {"startup":1,"number":8,"elapsed":117000000,"event":{"duty":"driving"}}
0f3f8c00 {"startup":1,"number":9,"elapsed":145800000,"event":{"duty":"rest"}}
5098242d {"startup":1,"number":10,"elapsed":156600000,"event":{"duty":"driving"}}
80dd0bf5 {"startup":1,"number":11,"elapsed":167400000,"event":{"duty":"rest"}}
6c18292e {"startup":1,"number":12,"elapsed":203400000,"event":{"duty":"driving"}}
f82a859e {"startup":1,"number":13,"elapsed":210600000,"event":"alive"}
