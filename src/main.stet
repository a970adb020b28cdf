// The command line of `buckets`, which surveys a store of forms that are filed by member number.
import cli
import io
import system
import ./desk { Desk }
import ./moving { Mover }
import ./names { Naming }
import ./outcome { Outcome }
import ./planning
import ./refile_command
import ./schemes { Scheme }
import ./survey
import ./survey_command
import ./trial_command

// Only `refile --apply` ever changes the store, or any other file.
claim never uses files except [files.read, refile_command.apply_plan]

claim before refile_command.apply_plan(_, _, _, _) {
  any cli.read<Options>(_, _, _, _, _) returned options {
    options.command is :refile(_, _, refile_options) and refile_options.apply
  }
}

// It removes one of the store's own folders only with --prune.
claim before Mover.remove_folder(_, _, _) {
  any cli.read<Options>(_, _, _, _, _) returned options {
    options.command is :refile(_, _, refile_options) and refile_options.prune
  }
}

// Surveys a store of forms that are filed in folders by member number.
//
// A SCHEME is a folder's path with fields for digits. For the member 0012345:
//   {first:2}/{first:3-4}  is 00/12
//   new/{last:2}           is new/45
//   {number}               is 0012345
//   .                      is the top of the store
data Options {
  prefix: Text = "",    // what comes before the number in a form's name
  digits: List<Count>,  // accept only member numbers of this length
  command: Command,
}

type Command =
  // class every file, given the schemes in lookup order
  | survey(store: cli.File, scheme: SchemeSources, SurveyOptions)
  // show how full each proposed scheme's folders would be
  | trial(store: cli.File, scheme: SchemeSources, TrialOptions)
  // move every form to its place under the first scheme
  | refile(store: cli.File, scheme: SchemeSources, RefileOptions)

data SurveyOptions {
  all: Bool,  // list the reachable files too
}

data TrialOptions {
  top: Count = 3,  // how many of the fullest folders to name
}

data RefileOptions {
  apply: Bool,  // make the moves, and don't just print the plan
  prune: Bool,  // remove the folders that the moves empty
}

type Count = Int where it >= 1
type SchemeSources = List<Text> where it.size > 0

Options is cli.Cli { command as "COMMAND" }
SurveyOptions is cli.Cli { all as "-a --all" }
TrialOptions is cli.Cli
RefileOptions is cli.Cli

type BadScheme { source: Text, mistake: schemes.Mistake }

fn parse_schemes(sources: [Text]) -> List<Scheme> {
  claim if succeeds { result.map(scheme => scheme.source) == sources }

  sources.map(source => schemes.parse(source) catch mistake { fail BadScheme { source, mistake } })
}

fn run(options: Options) -> Outcome {
  // A survey uses the naming and the schemes that were typed, in that order.
  claim before survey.class_files(_, desk, _) {
    options.command is :survey(_, sources, _)
      and desk.schemes.map(scheme => scheme.source) == sources
      and desk.naming == Naming { prefix: options.prefix, digit_counts: options.digits }
  }

  // So does a trial.
  claim before trial_command.run(_, its_naming, proposals, _) {
    options.command is :trial(_, sources, _)
      and proposals.map(scheme => scheme.source) == sources
      and its_naming == Naming { prefix: options.prefix, digit_counts: options.digits }
  }

  // And so does a refile.
  claim before planning.plan_for(_, desk, _, _) {
    options.command is :refile(_, sources, _)
      and desk.schemes.map(scheme => scheme.source) == sources
      and desk.naming == Naming { prefix: options.prefix, digit_counts: options.digits }
  }

  claim if succeeds and result == :clean and options.command is :refile(_, _, its_options) {
    if its_options.apply {
      refile_command.apply returned :clean
    } else {
      refile_command.preview returned :clean
    }
  }

  naming = Naming { prefix: options.prefix, digit_counts: options.digits }
  match options.command {
    :survey(folder, sources, survey_options) => survey_command.run(
      folder.path(),
      Desk { naming, schemes: parse_schemes(sources) },
      survey_options.all,
    )
    :trial(folder, sources, trial_options) =>
      trial_command.run(folder.path(), naming, parse_schemes(sources), trial_options.top)
    :refile(folder, sources, refile_options) => {
      desk = Desk { naming, schemes: parse_schemes(sources) }
      if refile_options.apply {
        refile_command.apply(folder.path(), desk, refile_options.prune)
      } else {
        refile_command.preview(folder.path(), desk, refile_options.prune)
      }
    }
  }
}

fn main() -> u8 {
  options = cli.read<Options>("buckets") catch e { return cli.report(e) }
  outcome = run(options) catch failure {
    message = match failure {
      BadScheme(bad) => "in the scheme \"{bad.source}\", {bad.mistake.message}"
      io.Error(e) => "{e}"
    }

    return io.report(Outcome.aborted.exit_code, "buckets: {system.unquoted_line(message)}")
  }

  outcome.exit_code
}
