71f8674b {"startup":2,"number":1,"elapsed":0,"event":{"start":"boot 2"}}
c5fb5acf {"startup":2,"number":2,"elapsed":60000,"event":{"duty":"driving"}}
c08ef6c1 {"startup":2,"number":3,"elapsed":5460000,"event":"alive"}
