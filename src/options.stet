// The command line.
import cli
import settings
import ./grid { Count, Grid }
import ./reproject { Job, Recipe }
import ./sampler { Sampler }
import ./sampling { Fallback }
import ./sphere { Point, Rotation }
import ./tally { Share }

// Reprojects a raster between rotated-pole and geographic coordinates. Angles are in degrees.
pub data Options {
  source: cli.File,  // the raster to read
  target: cli.File,  // the raster to write
  to: Coordinates,  // the target's coordinates
  pole: Pole,  // where the rotated north pole is
  size: Dimensions,  // the target's columns and rows
  first: Degrees,  // the center of the target's first cell
  step: Degrees,  // from one of the target's cells to the next
  method: Method = :bilinear,  // how to sample the source
  fallback: Fallback?,  // what to give if a needed cell is missing, which is nearest by default
  min_cover: Share?,  // how much of a cell a mean needs on valid data, which is 1 by default
  cover: cli.File?,  // another raster to write, with each cell's cover
  cache: Budget = Budget { bytes: 64 << 20 },  // the most bytes of source rows to keep
  stats: Bool,  // report how many cells are missing and blocks were read
}
  where min_cover is none or method == :area, "--min-cover is only for --method area",
    cover is none or method == :area, "--cover is only for --method area",
    fallback is none or method is :bilinear | :nearest,
    "--fallback is only for --method bilinear or nearest"

pub Options is cli.Cli {
  source as "SOURCE",
  target as "TARGET",
  to as "--to",
  pole as "--pole LON,LAT",
  size as "--size WIDTHxHEIGHT",
  first as "--first LON,LAT",
  step as "--step LON,LAT",
  method as "--method",
  fallback as "--fallback",
  min_cover as "--min-cover SHARE",
  cover as "--cover FILE",
  cache as "--cache BYTES"
}

pub spec fn Options.asks_for(self, job: Job) -> Bool {
  @asks_for_recipe(job.recipe)
    and job.also_cover == (@cover is not none)
    and job.target.width == @size.width
    and job.target.height == @size.height
    and identical(job.target.first, @first.point)
    and identical(job.target.step, @step.point)
    and identical(job.to_source, match @to {
      :geographic => Rotation.to_geographic(@pole.point).inverse()
      :rotated => Rotation.to_geographic(@pole.point)
    })
}

spec fn Options.asks_for_recipe(self, recipe: Recipe) -> Bool {
  match recipe {
    :at_center(sampler) => (@method, sampler.interpolation) is (:bilinear, :bilinear)
        | (:nearest, :nearest)
      and sampler.fallback == (@fallback else :nearest)
    :over_area(:mean(min_cover)) => @method == :area and min_cover == (@min_cover else 1.0)
    :over_area(:cover) => @method == :cover
  }
}

pub fn Options.job(self) -> Job {
  claim if succeeds { @asks_for(result) }

  to_geographic = Rotation.to_geographic(@pole.point)
  fallback = @fallback else :nearest
  Job {
    target: Grid(@size.width, @size.height, @first.point, @step.point),
    // Centers travel from the target to the source, which is the opposite way to the values.
    to_source: match @to {
      :geographic => to_geographic.inverse()
      :rotated => to_geographic
    },
    recipe: match @method {
      :bilinear => :at_center(Sampler { interpolation: :bilinear, fallback })
      :nearest => :at_center(Sampler { interpolation: :nearest, fallback })
      :area => :over_area(:mean(@min_cover else 1.0))
      :cover => :over_area(:cover)
    },
    also_cover: @cover is not none,
  }
}

pub type Coordinates = geographic | rotated

// What --method chooses. With the options that belong to it, it makes a Recipe.
pub type Method = bilinear | nearest | area | cover

pub data Degrees { point: Point }

pub type Pole = Degrees
  where it.point.longitude.abs() <= 360.0 and it.point.latitude.abs() <= 90.0,
    "must have a longitude from -360 to 360, and a latitude from -90 to 90"

pub Degrees is Shown, FromText {
  misfit = "must be a longitude and a latitude, such as -162,39.25"

  fn text(self) -> Text { "{@point.longitude},{@point.latitude}" }

  fn read(text: Str) -> Degrees? {
    (longitude, some(latitude)) = text.cut(',') else return none
    Degrees {
      point: Point { longitude: try longitude.to_float(), latitude: try latitude.to_float() },
    }
  }
}

pub data Dimensions { width: Count, height: Count }

pub Dimensions is Shown, FromText {
  misfit = "must be two counts from 1 to 1,000,000,000, such as 360x180"

  fn text(self) -> Text { "{@width}x{@height}" }

  fn read(text: Str) -> Dimensions? {
    (width, some(height)) = text.cut('x') else return none
    Dimensions {
      width: try Count.of(try width.to_int()),
      height: try Count.of(try height.to_int()),
    }
  }
}

pub data Budget { bytes: Size }

pub Budget is Shown, FromText {
  misfit = "must be a number of bytes, such as 4096, 512K or 64M"

  fn text(self) -> Text { "{@bytes}" }

  fn read(text: Str) -> Budget? {
    Budget { bytes: try Size.of(try settings.SizeBase.binary.parse_size(text)) }
  }
}
