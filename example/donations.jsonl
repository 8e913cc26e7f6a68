{"id":"g1","donor":"ann@example.org","cents":2500,"given_at":"2027-03-01T19:58:00Z","region":"North"}
{"id":"g2-declined","donor":"bo@example.org","cents":9000,"given_at":"2027-03-01T20:01:00Z","first_time":true}
{"id":"g3","donor":"cy@example.org","cents":5000,"given_at":"2027-03-01T20:02:00Z","first_time":true}
{"id":"g4","donor":"di@example.org","cents":4000,"given_at":"2027-03-01T20:02:30Z","region":"North"}
{"id":"g5","donor":"ed@example.org","cents":1000,"given_at":"2027-03-01T20:03:00Z","region":"South"}
