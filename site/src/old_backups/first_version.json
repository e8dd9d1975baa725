{"title":"Sale","holidays":{},"dismissed":[],"clauses":[{"label":"3.2","marker":"3.2","text":"Within ten (10) Business Days after installation, the Customer shall:"},{"label":"3.2(a)","marker":"(a)","text":"test it; and"},{"label":"¶3","marker":"","text":"Page 1 of 3"},{"label":"¶4(b)","marker":"(b)","text":"report within 2 days of installation."},{"label":"4.1","marker":"4.1","text":"The Customer must give 60 days' notice."},{"label":"5.7","marker":"5.7","text":"The Customer shall return it to the Supplier's"},{"label":"¶7","marker":"","text":"Page 2 of 3"},{"label":"¶8","marker":"","text":"premises within 10 Business Days after installation."}],"events":[[1,{"name":"Installation","date":"2027-03-05"}]],"duties":{"all":[[2,{"party":"Customer","action":"Duty 0","trigger":{"event":1},"allowance":{"count":10,"unit":"working_days","direction":"after"},"clause":0,"marks":[{"pen":"action","span":{"first":7,"last":9}},{"pen":"allowance","span":{"first":1,"last":5}},{"pen":"trigger","span":{"first":6,"last":6}}]}],[3,{"party":"Customer","action":"Duty 3","trigger":{"event":1},"allowance":{"count":2,"unit":"days","direction":"after"},"clause":3,"marks":[{"pen":"action","span":{"first":0,"last":0}},{"pen":"allowance","span":{"first":2,"last":4}},{"pen":"trigger","span":{"first":5,"last":5}}]}],[4,{"party":"Customer","action":"Duty 4","trigger":{"event":1},"allowance":{"count":60,"unit":"days","direction":"after"},"clause":4,"marks":[{"pen":"party","span":{"first":1,"last":1}},{"pen":"action","span":{"first":3,"last":3}},{"pen":"allowance","span":{"first":4,"last":5}}]}],[5,{"party":"Customer","action":"Duty 7","trigger":{"event":1},"allowance":{"count":10,"unit":"working_days","direction":"after"},"clause":7,"marks":[{"pen":"action","span":{"first":0,"last":0}},{"pen":"allowance","span":{"first":2,"last":5}},{"pen":"trigger","span":{"first":6,"last":6}}]}]],"depths":[[2,0],[3,0],[4,0],[5,0]]},"next_id":6}
