{"policy":{"reply_days":14,"refusal_limit":2,"penalty":{"suspension":30},"silence_counts":false,"skips_unmet_needs":false},"features":["step-free","pets"],"households":{"ann":{"needs":["step-free"],"availability":"ready"},"bob":{"needs":[],"availability":{"paused_until":"2020-02-20"}},"cy":{"needs":[],"availability":"ready"}},"lines":{"cottage":{"places":[{"household":"ann","since":"2020-01-01","refusals":[],"suspended_until":"2020-02-09"},{"household":"bob","since":"2020-01-02","refusals":[]},{"household":"cy","since":"2020-01-03","refusals":["2020-01-12"]}]},"flat":{"places":[]}},"vacancies":[{"id":"c1","kind":"cottage","features":[],"turned_down_by":["cy"],"skipped":[{"household":"ann","reason":{"suspended_until":"2020-02-09"}},{"household":"bob","reason":{"paused_until":"2020-02-20"}},{"household":"cy","reason":"turned_down"}]},{"id":"c2","kind":"cottage","features":["step-free"],"turned_down_by":[],"offer":{"household":"cy","made_on":"2020-01-12","reply_by":"2020-01-26","unmet_needs":[]},"skipped":[{"household":"ann","reason":{"suspended_until":"2020-02-09"}},{"household":"bob","reason":{"paused_until":"2020-02-20"}}]}]}
