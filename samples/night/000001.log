d918ccb2 {"startup":1,"number":1,"elapsed":0,"event":{"start":"boot 1"}}
e3446eb6 {"startup":1,"number":2,"elapsed":60000,"event":{"duty":"driving"}}
3eac5b43 {"startup":1,"number":3,"elapsed":3600000,"event":{"clock":{"earliest":1803927599000,"latest":1803927601000}}}
754977e0 {"startup":1,"number":4,"elapsed":10800000,"event":{"duty":"rest"}}
d775e84d {"startup":1,"number":5,"elapsed":14400000,"event":"alive"}
