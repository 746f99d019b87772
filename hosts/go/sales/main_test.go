package main

func Example() {
	main()
	// Output:
	// 2025-04-01: Dear Mrs Abbott, 3 Elm Walk is yours if you reply by 2025-04-15.
	//   It isn't step-free, so you may say no freely.
	// 2025-04-01: 8 Oak Row is waiting for Mrs Abbott.
	// 2025-04-03: Dear Mrs Abbott, you turned down 3 Elm Walk. That doesn't count as a refusal.
	// 2025-04-03: Dear Dr Chen, 3 Elm Walk is yours if you reply by 2025-04-17.
	//   (Skipped Mrs Abbott: turned this home down.)
	//   (Skipped Mr and Mrs Baker: paused until 2026-01-01.)
	// 2025-04-03: Dear Mrs Abbott, 8 Oak Row is yours if you reply by 2025-04-17.
	// 2025-04-10: Dear Dr Chen, you turned down 3 Elm Walk. That counts as a refusal, but you keep your place.
	// 2025-04-10: Dear Ms Diaz, 3 Elm Walk is yours if you reply by 2025-04-24.
	//   (Skipped Mrs Abbott: turned this home down.)
	//   (Skipped Mr and Mrs Baker: paused until 2026-01-01.)
	//   (Skipped Dr Chen: turned this home down.)
	// 2025-04-16: Dear Ms Diaz, you turned down 3 Elm Walk. That counts as a refusal, but you keep your place.
	// 2025-04-16: nobody can be offered 3 Elm Walk yet.
	//   (Skipped Mrs Abbott: turned this home down.)
	//   (Skipped Mr and Mrs Baker: paused until 2026-01-01.)
	//   (Skipped Dr Chen: turned this home down.)
	//   (Skipped Ms Diaz: turned this home down.)
	// Dear Mrs Abbott, welcome to 8 Oak Row!
	// 2026-01-01: Dear Mr and Mrs Baker, 3 Elm Walk is yours if you reply by 2026-01-15.
	// Dear Mr and Mrs Baker, welcome to 3 Elm Walk!
	// 2026-05-11: Dear Dr Chen, 5 Elm Walk is yours if you reply by 2026-05-25.
	// 2026-05-20: Dear Dr Chen, you turned down 5 Elm Walk. You now move to the back of that line.
	// 2026-05-20: Dear Ms Diaz, 5 Elm Walk is yours if you reply by 2026-06-03.
	// 2026-05-28: Dear Ms Diaz, 5 Elm Walk is reserved for you. Please complete by 2026-08-31.
	// 2026-06-15: nobody can be offered 2 The Lofts yet.
	//   (Skipped Ms Diaz: has reserved 5 Elm Walk.)
	// 2026-08-10: Dear Ms Diaz, we're sorry that your sale fell through. You keep your place, so tell us when you're ready.
	// 2026-08-10: nobody can be offered 5 Elm Walk yet.
	//   (Skipped Ms Diaz: paused.)
	//   (Skipped Dr Chen: turned this home down.)
	// 2026-08-10: nobody can be offered 2 The Lofts yet.
	//   (Skipped Ms Diaz: paused.)
	// 2026-11-02: Dear Ms Diaz, 5 Elm Walk is yours if you reply by 2026-11-16.
	// 2026-11-02: nobody can be offered 2 The Lofts yet.
	//   (Skipped Ms Diaz: is considering 5 Elm Walk.)
	// Waiting for a cottage:
	//   1. Ms Diaz, since 2023-09-12
	//   2. Dr Chen, since 2026-05-20
}
