{"policy":{"reply_days":14,"refusal_limit":1,"penalty":"removal","silence_counts":false,"skips_unmet_needs":false},"features":["step-free"],"households":{"ann":{"needs":["step-free"],"availability":"ready"}},"lines":{"flat":{"places":[],"former":[{"place":{"household":"ann","since":"2020-01-01","refusals":["2020-01-10"]},"ahead":0}]}},"vacancies":[{"id":"c1","kind":"flat","features":["step-free"],"turned_down_by":["ann"],"skipped":[]}],"open_refusals":[{"vacancy":"c1","kind":"flat","household":"ann","refused_on":"2020-01-10","needs":["step-free"]}]}
