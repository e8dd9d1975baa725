{"title":"Sale","holidays":{},"dismissed":[],"clauses":[{"label":"1","marker":"1.","text":"The Customer gives notice."},{"label":"2","marker":"2.","text":"The Supplier confirms."},{"label":"3","marker":"3.","text":"The Supplier sends terms."}],"events":[[1,{"name":"Renewal Date","date":"2027-05-01"}]],"duties":{"all":[[2,{"party":"Customer","action":"Give notice","trigger":{"event":1},"allowance":{"count":90,"unit":"days","direction":"before"},"clause":0,"marks":[]}],[3,{"party":"Supplier","action":"Confirm","trigger":{"done":2},"allowance":{"count":5,"unit":"days","direction":"after"},"clause":1,"marks":[]}],[4,{"party":"Supplier","action":"Send terms","trigger":{"due":2},"allowance":{"count":60,"unit":"days","direction":"after"},"clause":2,"marks":[]}]],"depths":[[2,0],[3,1],[4,1]]},"identity":{"random":"38edf66e-58d2-4f69-841d-a1adf82c6c35"},"next_id":5}