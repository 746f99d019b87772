{"policy":{"reply_days":14,"refusal_limit":1,"penalty":{"suspension":90},"silence_counts":true,"skips_unmet_needs":false},"features":["step-free","pets"],"households":{"ann":{"needs":[],"availability":"ready"},"bob":{"needs":[],"availability":"ready"},"cy":{"needs":[],"availability":"ready"}},"lines":{"cottage":{"places":[{"household":"ann","since":"2020-01-01","refusals":[],"suspended_until":"2027-05-31"},{"household":"bob","since":"2020-01-02","refusals":[]},{"household":"cy","since":"2020-01-03","refusals":[]}],"former":[{"place":{"household":"ann","since":"2020-01-01","refusals":["2027-03-02"]},"ahead":0,"brought_suspension":true}]},"flat":{"places":[]}},"vacancies":[{"id":"elm","kind":"cottage","features":[],"turned_down_by":["ann"],"reservation":{"household":"bob","reserved_on":"2027-03-05","complete_by":"2027-05-31","unmet_needs":[]},"skipped":[{"household":"ann","reason":"turned_down"}]}],"open_refusals":[{"vacancy":"elm","kind":"cottage","household":"ann","refused_on":"2027-03-02","needs":[],"shows_order":true}]}
