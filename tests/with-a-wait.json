{"policy":{"reply_days":14,"refusal_limit":2,"penalty":"back_of_line","silence_counts":true,"skips_unmet_needs":false},"features":["step-free"],"households":{"ann":{"needs":["step-free"],"availability":"ready"},"bob":{"needs":[],"availability":"ready"}},"lines":{"cottage":{"places":[{"household":"ann","since":"2020-01-01","refusals":["2027-02-02"]},{"household":"bob","since":"2020-01-02","refusals":[]}]}},"vacancies":[{"id":"stairs","kind":"cottage","features":[],"turned_down_by":[],"offer":{"household":"ann","made_on":"2027-03-01","reply_by":"2027-03-15","unmet_needs":["step-free"]},"skipped":[]},{"id":"oak","kind":"cottage","features":["step-free"],"turned_down_by":[],"waiting_for":"ann","skipped":[]}],"open_refusals":[{"kind":"cottage","household":"ann","refused_on":"2027-02-02","needs":["step-free"]}]}
