{"policy":{"reply_days":14,"refusal_limit":2,"penalty":{"suspension":90},"silence_counts":true,"skips_unmet_needs":false},"features":[],"households":{"ann":{"needs":[],"availability":"ready"}},"lines":{"cottage":{"places":[{"household":"ann","since":"2020-01-01","refusals":[],"suspended_until":"2027-05-31"}],"former":[{"place":{"household":"ann","since":"2020-01-01","refusals":["2027-02-02","2027-03-02"]},"ahead":0}]},"flat":{"places":[]}},"vacancies":[{"id":"oak","kind":"cottage","features":[],"turned_down_by":["ann"],"skipped":[{"household":"ann","reason":"turned_down"}]},{"id":"elm","kind":"cottage","features":[],"turned_down_by":["ann"],"skipped":[]}],"open_refusals":[{"vacancy":"oak","kind":"cottage","household":"ann","refused_on":"2027-02-02","needs":[]},{"vacancy":"elm","kind":"cottage","household":"ann","refused_on":"2027-03-02","needs":[]}]}
