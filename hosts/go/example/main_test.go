package main

import (
	"os"
	"os/exec"
	"strings"
	"testing"
)

func TestTheReadmeShowsThisProgramAndWhatItPrints(t *testing.T) {
	readme := string(must(os.ReadFile("../../../README.md")))
	source := string(must(os.ReadFile("main.go")))
	printed := string(must(exec.Command("go", "run", ".").Output()))
	for _, block := range []string{"```go\n" + source + "```", "```text\n" + printed + "```"} {
		if !strings.Contains(readme, block) {
			t.Errorf("README.md should have this:\n%s", block)
		}
	}
}
