// Payout prints what an event or a whole season pays each member, and why. It stands in for the
// association's service, but sends no money and saves nothing.
package main

import (
	"bufio"
	"errors"
	"fmt"
	"io"
	"os"

	"typhoon"
)

func main() {
	args, run := os.Args[1:], eventCommand
	if len(args) > 0 && args[0] == "-season" {
		args, run = args[1:], seasonCommand
	}
	if len(args) != 3 {
		fmt.Fprintln(os.Stderr, "usage: payout TERMS EVENT.json MEMBERS.json")
		fmt.Fprintln(os.Stderr, "       payout -season TERMS SEASON.json MEMBERS.json")
		os.Exit(2)
	}
	if err := run(os.Stdout, args[0], args[1], args[2]); err != nil {
		fmt.Fprintln(os.Stderr, err)
		os.Exit(1)
	}
}

// A command prints what each member is paid, and returns all that was refused as one error.
type command func(out io.Writer, termsFile, weatherFile, membersFile string) error

var (
	eventCommand  = newCommand(typhoon.ParseEvent, reportEvent)
	seasonCommand = newCommand(typhoon.ParseSeason, reportSeason)
)

// newCommand returns a command that loads its three files, and reports on the members only if all are good.
func newCommand[Weather any](
	readWeather func([]byte) (Weather, error),
	report func(io.Writer, *typhoon.Terms, Weather, []member) (refusals []error),
) command {
	return func(out io.Writer, termsFile, weatherFile, membersFile string) error {
		terms, err := load(termsFile, readTerms)
		if err != nil {
			return err
		}
		weather, err := load(weatherFile, readWeather)
		if err != nil {
			return err
		}
		members, err := load(membersFile, readMembers)
		if err != nil {
			return err
		}

		// The buffer keeps the first error in writing, and Flush returns it.
		buffer := bufio.NewWriter(out)
		refusals := report(buffer, terms, weather, members)
		return errors.Join(errors.Join(refusals...), buffer.Flush())
	}
}

func load[T any](file string, read func([]byte) (T, error)) (value T, err error) {
	data, err := os.ReadFile(file)
	if err != nil {
		return value, err
	}
	if value, err = read(data); err != nil {
		return value, fmt.Errorf("%s: %w", file, err)
	}
	return value, nil
}

func readTerms(data []byte) (*typhoon.Terms, error) { return typhoon.Compile(string(data)) }
